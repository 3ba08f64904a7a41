.print, .glint { fill: none; stroke-linecap: round; stroke-linejoin: round }
.ribbon { stroke-width: 0.6; stroke-linejoin: round }
.glint { stroke: #fff; stroke-width: 10; opacity: 0.6 }
.rings { stroke: #6b4a1c; stroke-width: 6; opacity: 0.35 }
.seven { stroke: #fff; stroke-width: 15; opacity: 0.75 }
.stretched { fill: #fff; fill-opacity: 0.28; stroke: #fff; stroke-width: 4 }
.tremble, .creases { fill: none; stroke-width: 6; stroke-linecap: round }
.tremble { stroke: #fff; opacity: 0.85 }
.creases { stroke: #241238; opacity: 0.35 }
