.taut, .slack { stroke-linecap: round }
.slack { stroke: #8fa6d9; stroke-width: 1.3; stroke-dasharray: 0.1 3.3 }
.load rect { fill: #120e22; opacity: 0.85 }
.load text { fill: #fff; font-size: 10px; font-weight: 600; text-anchor: middle }

.legend {
  position: absolute;
  inset: auto 0 0.3rem;
  display: flex;
  align-items: center;
  gap: 0.4rem;
  width: fit-content;
  margin: auto;
  padding: 0.1rem 0.7rem;
  border-radius: 1rem;
  background: #120e22d0;
  font-size: 0.75rem;
  pointer-events: none;
}

.key { width: 1rem }
.taut-key { border-top: 3px solid hsl(34 100% 68%) }
.slack-key { margin-inline-start: 0.5rem; border-top: 2px dotted #8fa6d9 }
