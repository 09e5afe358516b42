.field { cursor: pointer; outline: none }
.outline { fill: transparent }

.field:focus-visible .outline {
  stroke: var(--gold);
  stroke-width: 5;
  scale: 0.88;
  filter: drop-shadow(0 0 1px #000);
}

@media (hover: hover) {
  .field[aria-pressed="false"]:hover .outline { fill: #fff4 }
}

.letter {
  font: 700 31px var(--font-heading);
  text-anchor: middle;
  fill: var(--ink);
  transition: fill 0.4s 0.3s;
  transform-origin: 0 12px;
  animation: sprout 0.7s cubic-bezier(0.3, 1.5, 0.5, 1);
}

.shaded .letter { fill: #fff }
[aria-pressed="true"] .letter { fill: #fff; transition: none }
.due { fill: var(--gold); stroke: #7d5405; stroke-width: 1.2 }
.padlock { fill: #ffe2d6 }

@keyframes sprout { from { scale: 0 } }

@media (max-width: 38rem) {
  .letter { font-size: 36px }
}
