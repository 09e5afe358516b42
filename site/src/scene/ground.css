.hedge { fill: none; stroke: #4d6b38; stroke-width: 13; stroke-linecap: round }

.soil { fill: var(--family-soil); stroke: #8c8a56; stroke-width: 1.5; transition: fill 0.5s }
.wild.tint-0 { fill: #f1ecc3 }
.wild.tint-1 { fill: #e5e7b4 }
.wild.tint-2 { fill: #ece3b2 }

/* These are stronger, so that the owner still shows through the shadow. */
.player.shaded { fill: #3fb4ff }
.rival.shaded { fill: #ff4a1c }

.furrows { stroke: #4a3a10; stroke-opacity: 0.06; stroke-width: 5; stroke-linecap: round }
.fence { fill: none; stroke: var(--family); stroke-width: 4; stroke-linecap: round }

.roof {
  fill: none;
  stroke: var(--family);
  stroke-width: 7;
  stroke-linecap: round;
  stroke-linejoin: round;
}

.door { fill: var(--family) }
