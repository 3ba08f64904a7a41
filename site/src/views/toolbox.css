/* If this grows taller, site/styles/layouts.css says what else to change. */
section { display: grid; grid-template-columns: minmax(0, 1fr); align-content: start; gap: 0.55rem }
.tools { display: grid; grid-auto-flow: column; grid-auto-columns: 1fr; gap: 0.5rem }

.tools button {
  display: grid;
  justify-items: center;
  gap: 0.1rem;
  padding: 0.5rem 0.25rem 0.4rem;
  border: 1px solid var(--border);
  border-radius: 0.7rem;
  background: var(--card);
  font-weight: 600;
}

.tools button:hover { background: var(--accent) }
.tools button[aria-pressed="true"] { border-color: transparent; background: var(--gold); color: #241a08 }
.tools :global(svg) { width: 1.35rem; height: 1.35rem }

.valve { display: flex; flex-wrap: wrap; align-items: center; justify-content: space-between; gap: 0.3rem 0.5rem }
.valve button { min-width: 4.5rem; white-space: nowrap }
.tank-figure { color: var(--muted-foreground); font-size: 0.875rem; font-variant-numeric: tabular-nums }
.tank-figure strong { color: var(--foreground) }

p { margin: 0; color: var(--muted-foreground); font-size: 0.875rem; line-height: 1.3; overflow-wrap: anywhere }
.notice { color: var(--candle) }
