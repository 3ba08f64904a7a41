.stage { position: relative; overflow: hidden }
svg { position: absolute; inset: 0; width: 100%; height: 100% }

/* What moves gets a layer of its own, so that the room behind it needn't be painted again. */
#room { will-change: transform }
