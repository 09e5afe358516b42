.harvest { display: grid; gap: 1rem; text-align: center }
p { margin: 0; color: var(--faded-ink) }
h2 { margin: 0; font-size: 2.1rem }
.choices { display: flex; justify-content: center; gap: 0.5rem }

.miss {
  display: flex;
  align-items: center;
  gap: 0.75rem;
  padding: 0.5rem 0.5rem 0.5rem 0.9rem;
  border: 1px solid var(--rule);
  border-radius: 12px;
  text-align: start;
}

.miss p { flex: 1; color: var(--ink) }

/* On a phone that's on its side, the chart goes beside the rest, so that the verdict stays in view. */
@media (orientation: landscape) and (max-height: 32rem) {
  .harvest-dialog { width: 44rem; max-width: calc(100vw - 2rem) }
  .harvest { grid-template-columns: 1fr 1fr; gap: 0.5rem 1rem; align-items: center }
  .harvest > * { grid-column: 2 }
  .harvest > :global(svg) { grid-area: 1 / 1 / span 5 }
}
