svg { width: 100%; height: auto }
.axis { fill: none; stroke: var(--rule); stroke-width: 1.5 }
.wash { fill: var(--family-soil); opacity: 0.25 }

.growth {
  fill: none;
  stroke: var(--family);
  stroke-width: 3;
  stroke-linejoin: round;
  stroke-linecap: round;
}

circle { fill: var(--gold); stroke: var(--family); stroke-width: 2.5 }
text { font-size: 14px; fill: var(--faded-ink) }
.total { font-size: 15px; font-weight: 700; fill: var(--family) }
