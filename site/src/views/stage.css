.stage { position: relative; overflow: hidden }
svg { position: absolute; inset: 0; width: 100%; height: 100% }

/* What moves gets a layer of its own, so that the room behind it needn't be painted again. */
#room { will-change: transform; touch-action: none; user-select: none }
.on-target { cursor: pointer }
.with-snip { cursor: crosshair }
.holding { cursor: grabbing }

.morning {
  position: absolute;
  inset: 24% 1rem auto;
  width: fit-content;
  margin: auto;
  padding: 1.25rem 1.75rem;
  border-radius: 1rem;
  background: #120e22e0;
  text-align: center;
}

.morning h2 { margin: 0; color: var(--candle); font-size: 1.7rem; font-style: italic; font-weight: 500 }
.morning p { margin: 0.25rem 0 0 }
.morning .tally { margin-bottom: 0.9rem }

#room { outline: none }
#room:focus-visible { outline: 2px solid var(--gold); outline-offset: -2px }

.backdrop { transition: opacity 0.4s }
.dimmed { opacity: 0.35 }
