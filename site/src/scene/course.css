path { stroke-linejoin: round }
.backing { fill: rgb(81 61 150 / 0.12); stroke: #fffc; stroke-width: 4 }
.dashes { fill: none; stroke: var(--royal); stroke-width: 4; stroke-dasharray: 7 5 }
.arrow { fill: var(--royal); stroke: #fff; stroke-width: 5; paint-order: stroke }
.further { fill: var(--mint); stroke: var(--ink); stroke-width: 4; paint-order: stroke }
