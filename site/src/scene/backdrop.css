.clouds { fill: #fff; opacity: 0.75; animation: breeze 50s ease-in-out infinite alternate }
.far-hills { fill: var(--far-hills) }
.near-hills { fill: var(--near-hills) }
.meadow { fill: var(--meadow) }
.leaves { fill: var(--leaves) }
.sails { fill: #fffaf0; stroke: #74502f; stroke-width: 1.5; animation: turn 24s linear infinite }

@keyframes breeze { to { transform: translateX(70px) } }
@keyframes turn { to { transform: rotate(1turn) } }
