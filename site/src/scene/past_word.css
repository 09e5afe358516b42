path { fill: none; stroke-linejoin: round; scale: 0.96 }
.backing { stroke: var(--ink); stroke-width: 12 }
.ring { stroke: #fff04d; stroke-width: 7 }
circle { fill: #fff; stroke: var(--ink); stroke-width: 1.5 }
text { font: 700 17px var(--font-sans); text-anchor: middle; fill: var(--ink) }
