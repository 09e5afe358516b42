.past-bar { display: grid; gap: 0.5rem }

h3 {
  display: flex;
  align-items: center;
  justify-content: center;
  gap: 0.4rem;
  margin: 0;
  padding: 0.2rem;
  border-radius: 8px;
  outline: none;
  font-size: 1.05rem;
  color: var(--parchment);
  background: var(--sepia);
}

.buttons { display: flex; justify-content: center; gap: 0.4rem }
.buttons button { min-height: 2.6rem; padding-inline: 0.7rem }
.primary { flex: 1 }

p { margin: 0; font-size: 0.92rem; line-height: 1.35; text-align: center; text-wrap: balance }
.story { min-height: 2.7em }
.missed { margin-top: 0.35rem; font-weight: 600; color: var(--sepia) }
.afterward :global(svg) { display: inline; margin-inline-end: 0.25em; fill: var(--mint) }
[aria-pressed="true"] { color: var(--ink); background: var(--gold) }

/* This leaves a laptop room for both the forecast and the ledger. */
@media (orientation: landscape) and (max-height: 48rem) {
  p { font-size: 0.87rem; line-height: 1.3 }
}
