.grille { fill: #6e5538 }
.slots { stroke: #150d17; stroke-width: 5; stroke-dasharray: 2.5 3 }
.draft { fill: none; stroke: #c9d8ff; stroke-width: 1; stroke-linecap: round; stroke-dasharray: 16 31 }
