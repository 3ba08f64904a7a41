.thread { stroke: #d9d2ea; stroke-width: 0.7 }
.band { stroke-width: 4 }
text { fill: #231a33; font-family: var(--font-heading); font-weight: 700; font-style: italic; text-anchor: middle }

.stock-paper .face { fill: #fff }
.stock-paper .band { stroke: #e2404f }
.stock-card .face { fill: #f5e9cf }
.stock-card .band { stroke: #46689f }
.stock-brass .face { fill: #d9a842; stroke: #8a6320 }
.stock-brass .band { stroke: #f3d78c }

.tray { display: flex; gap: 0.5rem }
.tray input { flex: 1; width: 4rem; min-width: 0 }
.tray button { padding-inline: 0.5rem; white-space: nowrap }

@media (max-width: 360px) {
  .tray button { padding-inline: 0.3rem; font-size: 0.75rem }
}
