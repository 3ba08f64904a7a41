section { display: flex; flex-direction: column; gap: 0.45rem; min-height: 0; overflow: hidden auto }
h2 { display: flex; align-items: baseline; gap: 0.45rem }
h2 svg { flex: none; align-self: center; height: 1.5rem; overflow: visible }

dl { display: grid; grid-template-columns: 1fr 1fr 1fr 1.3fr; gap: 0.5rem; margin: 0 }
dt { color: var(--muted-foreground); font-size: 0.78rem; font-weight: 400 }
dd { margin: 0; font-size: 1.25rem; font-variant-numeric: tabular-nums; white-space: nowrap }

p { margin: 0; color: var(--muted-foreground); font-size: 0.82rem; line-height: 1.3 }
.bunch { font-variant-numeric: tabular-nums }
.shares { display: flex; flex: none; height: 0.5rem; overflow: hidden; border-radius: 1rem; background: var(--card) }
.shares span { transition: flex-grow 0.3s }
.flight { color: var(--foreground) }
.flight strong { color: #ff9d8a }
