main {
  --stage-width: min(100dvh * 720 / 804, 100vw - 25rem);

  display: grid;
  grid-template: minmax(0, 1fr) / var(--stage-width) 23rem;
  justify-content: center;
  column-gap: min(3rem, (100vw - var(--stage-width) - 23rem) / 3);
  height: 100dvh;
  overflow: clip;
  color: var(--ink);
  background: linear-gradient(var(--sky), var(--horizon) 26%, var(--horizon) 50%, var(--meadow) 50%);
  transition: 3s;
  transition-property: --sky, --horizon, --far-hills, --near-hills, --meadow, --leaves;
}

.summer {
  --sky: #5fb0ec;
  --horizon: #f4f6d8;
  --far-hills: #93c0a8;
  --near-hills: #72ab68;
  --meadow: #88b755;
  --leaves: #3d8446;
}

.autumn {
  --sky: #b99bd0;
  --horizon: #ffdca6;
  --far-hills: #d5a993;
  --near-hills: #c2975c;
  --meadow: #d6b45a;
  --leaves: #cf6a2a;
}

/* The past is a still picture in sepia. The fields keep their colors, which say whose they were. */
.past {
  --sky: #a98a5f;
  --horizon: #e6d3ac;
  --far-hills: #bfa678;
  --near-hills: #a98d5e;
  --meadow: #94774b;
  --leaves: #6d5230;

  transition-duration: 0.2s;
}

.past .stage :global(*) { animation: none; transition: none; cursor: default }

.stage { align-self: center }

.panel {
  position: relative;
  display: flex;
  flex-direction: column;
  gap: 0.8rem;
  margin-block: 1rem;
  padding: 0.9rem 1.1rem;
  overflow-y: auto;
  border-radius: 18px;
  background: var(--parchment);
  box-shadow: 0 0 0 1px #4a3a1022, 0 10px 30px #1d3a1033;
}

.standing, .desk { display: contents }
.result { flex: none; min-height: 2.6rem }

/* On a tall screen, the panel splits in two, and the valley goes between its halves. */
@media (orientation: portrait), (max-width: 38rem) {
  main {
    display: flex;
    flex-direction: column;
    align-items: center;
    justify-content: start;
    height: auto;
    min-height: 100dvh;
    background: linear-gradient(var(--sky) 6rem, var(--horizon) 15rem, var(--horizon) 24rem, var(--meadow) 24rem);
  }

  .panel { display: contents }
  .stage { width: min(100%, max(20rem, (100svh - 16.5rem) * 720 / 804)) }

  .standing, .desk {
    position: relative;
    z-index: 1;
    display: flex;
    flex-direction: column;
    width: min(100%, 34rem);
    background: var(--parchment);
  }

  .standing {
    order: -1;
    gap: 0.15rem;
    padding: 0.2rem 0.75rem 0.5rem;
    border-radius: 0 0 18px 18px;
  }

  .desk { flex: 1; gap: 0.8rem; padding: 0.6rem 0.75rem; border-radius: 18px 18px 0 0 }
}
