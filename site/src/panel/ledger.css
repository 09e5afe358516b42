.ledger {
  --border: var(--rule);

  display: grid;
  grid-template: auto minmax(0, 1fr) / minmax(0, 1fr);
  flex: 1;
  min-height: 9rem;
}

.ledger :global(:is(th, td)) {
  height: auto;
  padding-block: 0.3rem;
  background: var(--row-background);
}

.ledger :global(tr) { --row-background: var(--parchment) }
.ledger :global(tbody tr:hover) { --row-background: #f6edd4 }
.ledger :global(tbody tr:has([aria-current="true"])) { --row-background: var(--rule) }
b { color: var(--family); font-family: var(--font-heading); letter-spacing: 0.05em }

/* A row that's scrolled to shows whole, and below the table's header. */
.ledger :global(#ledger-rows) { scroll-padding-block: 2.4rem 0.4rem }

/* A past turn's story can leave little room. This query is `wide_window` in ledger.stet. */
@media (orientation: landscape) and (width > 38rem) and (height >= 36rem) {
  .pinned {
    position: sticky;
    bottom: -0.9rem;
    min-height: 7.5rem;
    margin-block: -0.4rem -0.9rem;
    background: var(--parchment);
  }
}
