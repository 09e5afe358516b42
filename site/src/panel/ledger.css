.ledger {
  --border: var(--rule);

  display: grid;
  grid-template: auto minmax(0, 1fr) / minmax(0, 1fr);
  flex: 1;
  min-height: 9rem;
}

.ledger :global(:is(th, td)) {
  height: auto;
  padding-block: 0.3rem;
  background: var(--row-background);
}

.ledger :global(tr) { --row-background: var(--parchment) }
.ledger :global(tbody tr:hover) { --row-background: #f6edd4 }
.ledger :global(tbody tr:has([aria-current="true"])) { --row-background: var(--rule) }
b { color: var(--family); font-family: var(--font-heading); letter-spacing: 0.05em }
