.help { width: min(40rem, 100vw - 2rem) }
h2 { color: var(--candle); font: italic 500 1.6rem var(--font-heading) }
h3 { margin: 0 0 0.4rem; font-size: 0.9rem }
.columns { --column-width: 13rem; margin-block: 1rem }
h2:focus { outline: none }
p { color: var(--foreground) }
