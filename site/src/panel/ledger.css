.ledger {
  --border: var(--rule);

  display: grid;
  grid-template: auto minmax(0, 1fr) / minmax(0, 1fr);
  flex: 1;
  min-height: 9rem;
}

.ledger :global(:is(th, td)) { height: auto; padding-block: 0.3rem; background: var(--parchment) }
b { color: var(--family); font-family: var(--font-heading); letter-spacing: 0.05em }
