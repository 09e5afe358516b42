form { display: grid; gap: 0.9rem }
form > * { margin: 0 }
.rivals { display: grid; gap: 0.4rem }

.rivals label {
  display: flex;
  align-items: center;
  gap: 0.75rem;
  padding: 0.4rem 0.75rem;
  border: 2px solid var(--rule);
  border-radius: 12px;
  cursor: pointer;
}

.rivals label:has(:checked) { border-color: var(--primary); background: #fff }
.rivals input { flex: none; margin: 0 }
.rivals b { font: 700 1.1rem var(--font-heading) }
.rivals small { display: block; color: var(--faded-ink) }
.badge { margin-left: 0.5rem }

/* On a small screen, Enter in the valley number can start a game before the form's end is in sight. */
.warning {
  position: sticky;
  bottom: -1.5rem;
  margin-block: -0.5rem;
  padding-block: 0.5rem;
  background: var(--parchment);
}

.new-game { scroll-padding-bottom: 6rem }
