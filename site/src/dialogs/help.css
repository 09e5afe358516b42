.help { display: grid; gap: 1rem }

section {
  display: grid;
  grid-template-columns: min(6.5rem, 20vw) 1fr;
  gap: 0.9rem;
  align-items: center;
}

h2 { outline: none }
h3 { margin: 0 0 0.1rem; font-size: 1.1rem }
p { margin: 0; line-height: 1.4 }
button { min-height: 2.6rem; font-size: 1rem }

path { fill: #ece3b2; stroke: #8c8a56; stroke-width: 3 }
text { font: 700 33px var(--font-heading); text-anchor: middle; fill: var(--ink) }
circle { fill: var(--gold); stroke: #7d5405; stroke-width: 1.5 }

.held path { fill: #8fc1f7; stroke: #24589e }
.held.shaded path { fill: #2c5eaa; stroke: #241c52 }
.theirs path { fill: #f89c7e; stroke: #ad3424 }
.theirs.shaded path { fill: #882b3d; stroke: #241c52 }
.shaded text { fill: #fff }
