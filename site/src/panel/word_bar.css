.word-bar { display: grid; gap: 0.5rem }
.word { display: flex; justify-content: center; gap: 3px }

.tile, .slot {
  display: grid;
  place-items: center;
  flex: 0 1 2.5rem;
  height: 2.8rem;
  clip-path: polygon(50% 0, 100% 25%, 100% 75%, 50% 100%, 0 75%, 0 25%);
}

.slot { background: #efe5cb }

.tile {
  font: 700 1.45rem var(--font-heading);
  color: #fff;
  background: var(--family);
  animation: pop 0.15s;
}

.stray { color: var(--faded-ink); background: #e4d7b8 }

.advice {
  min-height: 2.7em;
  margin: 0;
  font-size: 0.92rem;
  line-height: 1.35;
  text-align: center;
  text-wrap: balance;
}

.buttons { display: flex; gap: 0.4rem }
.buttons button { min-height: 2.6rem; padding-inline: 0.7rem }
.primary { flex: 1; font-size: 1rem }

@keyframes pop { from { scale: 0.6 } }
