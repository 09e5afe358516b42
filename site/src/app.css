main {
  --stage-width: min(100dvh * 720 / 804, 100vw - 25rem);

  position: relative;
  display: grid;
  grid-template-columns: var(--stage-width) 23rem;
  justify-content: center;
  column-gap: min(3rem, (100vw - var(--stage-width) - 23rem) / 3);
  height: 100dvh;
  overflow: clip;
  color: var(--ink);
  background: linear-gradient(var(--sky), var(--horizon) 26%, var(--horizon) 55%, var(--meadow) 55%);
}

.stage { align-self: center }

.panel {
  position: relative;
  display: flex;
  flex-direction: column;
  gap: 1rem;
  margin-block: 1rem;
  padding: 1.1rem;
  overflow-y: auto;
  border-radius: 18px;
  background: var(--parchment);
  box-shadow: 0 0 0 1px #4a3a1022, 0 10px 30px #1d3a1033;
}
