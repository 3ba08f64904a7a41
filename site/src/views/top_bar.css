header { display: flex; flex-wrap: wrap; align-items: center; gap: 0.1rem 1rem; padding: 0.45rem 1.25rem }
h1 { margin: 0; color: var(--candle); font-size: 1.45rem; font-style: italic; font-weight: 500 }
time { color: var(--muted-foreground); font-variant-numeric: tabular-nums }
.controls { display: flex; gap: 0.25rem; margin-inline-start: auto }

/* Messages take the space that the buttons leave, so messages.css changes at both these widths. */
@media (max-width: 1220px) {
  button span { display: none }
}

@media (max-width: 640px) {
  header { justify-content: space-between; padding-inline: 0.75rem }
  h1 { font-size: 1.25rem }
  .controls { gap: 0; width: 100%; justify-content: space-between }
}
