main {
  --stage-width: min(100dvh * 720 / 804, 100vw - 25rem);

  position: relative;
  display: grid;
  grid-template-columns: var(--stage-width) 23rem;
  justify-content: center;
  column-gap: min(3rem, (100vw - var(--stage-width) - 23rem) / 3);
  height: 100dvh;
  overflow: clip;
  color: var(--ink);
  background: linear-gradient(var(--sky), var(--horizon) 26%, var(--horizon) 55%, var(--meadow) 55%);
}

header { position: absolute; top: 1rem; left: 1.25rem }
.stage { align-self: center }
