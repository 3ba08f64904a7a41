ul {
  display: grid;
  grid-template: repeat(5, auto) / 1fr 1fr;
  grid-auto-flow: column;
  gap: 0 0.5rem;
  margin: 0.35rem 0 0;
  padding: 0;
  list-style: none;
}

li { margin: 0 }
button { display: flex; align-items: center; gap: 0.45rem; padding: 0.2rem 0; text-align: start }
button :global(svg) { flex: none; color: #71669e }
.done button { color: var(--muted-foreground) }
.done button :global(svg) { color: var(--gold) }

/* Here the card has a narrow third of the dock, and no height to spare for a label that wraps. */
@media (min-width: 1021px) and (max-width: 1180px) {
  button { font-size: 0.8rem }
}
