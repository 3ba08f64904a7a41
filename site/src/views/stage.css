.stage { position: relative; display: flex; flex-direction: column; overflow: hidden; container-type: size }
svg { position: absolute; inset: 0; width: 100%; height: 100% }

/* What moves gets a layer of its own, so that the room behind it needn't be painted again. */
#room { will-change: transform; touch-action: none; user-select: none }
.on-target { cursor: pointer }
.with-snip { cursor: crosshair }
.holding { cursor: grabbing }

/* The card starts a quarter of the way down, or higher if it must, and scrolls as a last resort. */
.stage::before { content: ""; flex: 0 1 24% }

.morning {
  position: relative;
  flex: none;
  align-self: center;
  max-height: calc(100% - 0.5rem);
  margin: 0 1rem 0.25rem;
  overflow-y: auto;
  padding: 1.25rem 1.75rem;
  border-radius: 1rem;
  background: #120e22e0;
  text-align: center;
}

.morning h2 { margin: 0; color: var(--candle); font-size: 1.7rem; font-style: italic; font-weight: 500 }
.morning p { margin: 0.25rem 0 0 }
.morning .tally { margin-bottom: 0.9rem }

@container (max-height: 16rem) {
  .morning { padding: 0.5rem 0.75rem }
  .morning h2 { font-size: 1.3rem }
  .morning p { font-size: 0.875rem; line-height: 1.3 }
  .morning .tally { margin-bottom: 0.5rem }
}

#room { outline: none }
#room:focus-visible { outline: 2px solid var(--gold); outline-offset: -2px }

.backdrop { transition: opacity 0.4s }
.dimmed { opacity: 0.35 }
