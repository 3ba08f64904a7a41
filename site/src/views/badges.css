.thread { stroke: #d9d2ea; stroke-width: 0.7 }
.band { stroke-width: 4 }
text { fill: #231a33; font-family: var(--font-heading); font-weight: 700; font-style: italic; text-anchor: middle }

.stock-paper .face { fill: #fff }
.stock-paper .band { stroke: #e2404f }
.stock-card .face { fill: #f5e9cf }
.stock-card .band { stroke: #46689f }
.stock-brass .face { fill: #d9a842; stroke: #8a6320 }
.stock-brass .band { stroke: #f3d78c }

.tray { display: flex; gap: 0.5rem }
.tray input { flex: 1; width: 4rem; min-width: 0 }
.tray button { padding-inline: 0.5rem; white-space: nowrap }

@media (max-width: 360px) {
  .tray button { padding-inline: 0.3rem; font-size: 0.75rem }
}

/* Here the tray is in a narrow column beside the room. */
@media (min-width: 540px) and (max-width: 1020px) and (max-height: 535px) and (min-aspect-ratio: 3 / 2) {
  .tray { display: grid; grid-template-columns: minmax(0, 1fr) }
  .tray input { width: auto }
  .tray button { flex: 1; height: auto; padding: 0.2rem 0.6rem; font-size: 0.75rem; line-height: 1.2; white-space: normal }
}
