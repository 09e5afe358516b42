form { display: grid; gap: 0.9rem }
form > * { margin: 0 }
.rivals { display: grid; gap: 0.4rem }

.rivals label {
  display: flex;
  align-items: center;
  gap: 0.75rem;
  padding: 0.4rem 0.75rem;
  border: 2px solid var(--rule);
  border-radius: 12px;
  cursor: pointer;
}

.rivals label:has(:checked) { border-color: var(--primary); background: #fff }
.rivals input { flex: none; margin: 0 }
.rivals b { font: 700 1.1rem var(--font-heading) }
.rivals small { display: block; color: var(--faded-ink) }
.badge { margin-left: 0.5rem }
