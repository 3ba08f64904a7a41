.spots { stroke: #dfe6ff; stroke-opacity: 0.16; stroke-linecap: round }
.chain { stroke: #8f8cbc; stroke-width: 1.2; stroke-dasharray: 3 1 }
.facets { fill: none; stroke: #241b40; stroke-width: 0.6; opacity: 0.7 }
.twinkle { fill: #fff }
