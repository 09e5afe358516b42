.purses { display: grid; grid-template-columns: 1fr 6.25rem 1fr; gap: 0.75rem; align-items: center }

.purse {
  position: relative;
  display: grid;
  justify-items: center;
  padding: 0.35rem 0.25rem 0.25rem;
  border: 2px solid transparent;
  border-radius: 12px;
  color: var(--family);
  background: color-mix(in srgb, var(--family-soil) 28%, var(--parchment));
  transition: border-color 0.3s;
}

.moving { border-color: var(--family) }
.name { font-size: 0.75rem; font-weight: 700; letter-spacing: 0.08em; text-transform: uppercase }

.coins {
  display: flex;
  align-items: center;
  gap: 0.35rem;
  font: 700 2rem / 1.1 var(--font-heading);
  animation: jingle 0.5s;
}

.coins::before {
  content: "";
  width: 1.1rem;
  height: 1.1rem;
  border: 1.5px solid #a8740c;
  border-radius: 50%;
  background: var(--gold);
  box-shadow: inset 0 0 0 2.5px #ffe48a;
}

.calendar { display: grid; gap: 0.3rem; font-size: 0.85rem; text-align: center }
progress { width: 100% }

@keyframes jingle { 30% { scale: 1.25 } }

@media (orientation: portrait), (max-height: 34rem) {
  .purse { display: flex; align-items: center; justify-content: space-evenly; padding: 0.15rem }
  .purses { grid-template-columns: 1fr 5.25rem 1fr; gap: 0.4rem }
  .name { font-size: 0.68rem; letter-spacing: 0.02em }
  .coins { gap: 0.2rem; font-size: 1.4rem }
  .coins::before { width: 0.85rem; height: 0.85rem }
  .calendar { font-size: 0.78rem }
}
