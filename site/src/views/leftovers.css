.string { fill: none; stroke: #6c5e92; stroke-width: 0.8 }
.flag { opacity: 0.5 }
.flag text { fill: #17122e; font: 700 13px var(--font-heading); text-anchor: middle }
.shadow { fill: #120a16; opacity: 0.5 }
.cloth { fill: #4c4373 }
.creases { stroke: #3e3663; stroke-width: 2; stroke-linecap: round }
.table-top { fill: #62598d }
.icing { fill: #a79dc4 }
.sponge { fill: #8a6258 }
.glass { fill: none; stroke: #8f8cbc; stroke-width: 0.9 }
.chair, .cushion { fill: none; stroke-linecap: round; stroke-linejoin: round }
.chair { stroke: #6e5538; stroke-width: 2.4 }
.cushion { stroke: #5c2747; stroke-width: 5.5 }
.hat { fill: #3b7aa6 }
.bobble { fill: #bda646 }
