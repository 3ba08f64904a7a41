.wainscot { fill: #241b40 }
.panel { fill: none; stroke: #352a5a; stroke-width: 1.2 }
.molding { fill: #3b2f61 }
.seams { stroke: #160d18; stroke-width: 0.7; opacity: 0.55 }
.stars { stroke: #e6edff; stroke-width: 1.4; stroke-linecap: round; opacity: 0.8 }
.moon { fill: #f5f0d8 }
.trees { fill: #121a38 }
.glazing { stroke: #3b2f61; stroke-width: 1.8 }
.frame { fill: none; stroke: #463972; stroke-width: 4.5 }
.curtain { fill: #4a1f42 }
.folds { fill: none; stroke: #35152f; stroke-width: 2.2 }
.brass { fill: none; stroke: #8d6c3e; stroke-width: 2; stroke-linecap: round }
.shade { fill: #ffdc9f }
.confetti { stroke-width: 1.5; opacity: 0.4 }
.sunlight { fill: #ffc9a0; mix-blend-mode: overlay }
