.field { cursor: pointer; outline: none }
.outline { fill: transparent }

@media (hover: hover) {
  .field[aria-pressed="false"]:hover .outline { fill: #fff4 }
}

.letter {
  font: 700 31px var(--font-heading);
  text-anchor: middle;
  fill: var(--ink);
  transition: fill 0.4s 0.3s;
}

.shaded .letter { fill: #fff }
[aria-pressed="true"] .letter { fill: #fff; transition: none }
.due { fill: var(--gold); stroke: #7d5405; stroke-width: 1.2 }
