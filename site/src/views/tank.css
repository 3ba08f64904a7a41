.shadow { fill: #120a16; opacity: 0.5 }
.cylinder { fill: #35647c }
.band { fill: #a79dc4 }
text { fill: #17122e; font: 700 12px var(--font-heading); text-anchor: middle }

.hose, .shine, .tap, .scale, .needle { fill: none; stroke-linecap: round }
.hose { stroke: #6c5e92; stroke-width: 2 }
.shine { stroke: #fff; stroke-width: 2.5; opacity: 0.2 }
.tap { stroke: #8d6c3e; stroke-width: 4 }
.dial { fill: #e6dfcb; stroke: #8d6c3e; stroke-width: 2.4 }
.scale { stroke: #5d9a6c; stroke-width: 2.2; stroke-linecap: butt }
.low { stroke: #c9414d }
.needle { stroke: #17122e; stroke-width: 1.8 }
