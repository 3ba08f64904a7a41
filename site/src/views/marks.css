.knot { fill: none; stroke: var(--candle); stroke-width: 1.5; stroke-linecap: round; stroke-linejoin: round }
.grip { fill: #fff; stroke: #ffffff55; stroke-width: 6 }
.target { fill: #ffffff22; stroke: #fff; stroke-width: 1.2; stroke-linecap: round }
