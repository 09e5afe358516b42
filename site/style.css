@import "stet/look";

@palette { color: #24589e; gray: warm }

:root {
  --font-heading: "Iowan Old Style", "Palatino Linotype", Palatino, Georgia, "Liberation Serif", serif;
  --radius: 10px;

  --ink: #2e2740;
  --faded-ink: #6a6070;
  --parchment: #fdf7e7;
  --rule: #e4d7b8;
  --royal: #513d96;
  --gold: #f9c838;

  --sky: #8cc6ee;
  --horizon: #e6f4f1;
  --far-hills: #a9cdc0;
  --near-hills: #8fbf8a;
  --meadow: #9cc56f;
  --leaves: #4f9550;
}

.player { --family: #24589e; --family-soil: #8fc1f7 }
.rival { --family: #ad3424; --family-soil: #f89c7e }

@media (prefers-reduced-motion: reduce) {
  *, ::before, ::after { animation: none !important; transition: none !important }
}

h2, h3 { font-family: var(--font-heading); letter-spacing: 0 }

.panel h2 {
  display: flex;
  align-items: baseline;
  justify-content: space-between;
  margin: 0 0 0.35rem;
  padding-top: 0.7rem;
  border-top: 1px solid var(--rule);
  font-size: 1.1rem;
}

.panel h2 small { font: 400 0.78rem var(--font-sans); letter-spacing: 0; color: var(--faded-ink) }

dialog { color: var(--ink); background: var(--parchment) }
dialog h2 { font-size: 1.6rem; color: var(--royal) }
