@import "stet/look";

@palette { color: #24589e; gray: warm }

:root {
  --font-heading: "Iowan Old Style", "Palatino Linotype", Palatino, Georgia, "Liberation Serif", serif;
  --radius: 10px;

  --ink: #2e2740;
  --faded-ink: #6a6070;
  --parchment: #fdf7e7;
  --rule: #e4d7b8;
  --royal: #513d96;
  --gold: #f9c838;
  --sepia: #5e4023;
  --mint: #3df0b0;
}

.player { --family: #24589e; --family-soil: #8fc1f7 }
.rival { --family: #ad3424; --family-soil: #f89c7e }

@media (prefers-reduced-motion: reduce) {
  *, ::before, ::after { animation: none !important; transition: none !important }
}

h2, h3 { font-family: var(--font-heading); letter-spacing: 0 }

.panel h2 {
  display: flex;
  align-items: baseline;
  justify-content: space-between;
  margin: 0 0 0.35rem;
  padding-top: 0.7rem;
  border-top: 1px solid var(--rule);
  font-size: 1.1rem;
}

.panel h2 small { font: 400 0.78rem var(--font-sans); letter-spacing: 0; color: var(--faded-ink) }

.second-try {
  padding: 0.1rem 0.6rem;
  border-radius: 1rem;
  font: 700 0.78rem var(--font-sans);
  color: var(--parchment);
  background: var(--sepia);
}

dialog { color: var(--ink); background: var(--parchment) }
dialog h2 { font-size: 1.6rem; color: var(--royal) }

/* These are registered so that one season can fade into the next. They start as spring's. */
@property --sky { syntax: "<color>"; inherits: true; initial-value: #8cc6ee }
@property --horizon { syntax: "<color>"; inherits: true; initial-value: #e6f4f1 }
@property --far-hills { syntax: "<color>"; inherits: true; initial-value: #a9cdc0 }
@property --near-hills { syntax: "<color>"; inherits: true; initial-value: #8fbf8a }
@property --meadow { syntax: "<color>"; inherits: true; initial-value: #9cc56f }
@property --leaves { syntax: "<color>"; inherits: true; initial-value: #e9a3bd }
