.trail {
  --glow: #fff;
  filter: drop-shadow(0 0 1.5px var(--glow)) drop-shadow(0 0 1.5px var(--glow));
}

.is-word { --glow: var(--gold) }
path { fill: none; stroke: var(--family); stroke-width: 14; stroke-linejoin: round }
circle { fill: var(--family); stroke: var(--glow); stroke-width: 2 }
.is-word circle { stroke-width: 3.5 }
