dialog.poster {
  display: grid;
  grid-template: minmax(0, 100vw) max-content / minmax(0, 1fr);
  align-content: center;
  justify-items: center;
  gap: 0;
  width: 100vw;
  max-width: none;
  height: 100dvh;
  max-height: none;
  margin: 0;
  padding: 0;
  border: 0;
  border-radius: 0;
  background: var(--stage);
  color: var(--ink);
}
.mount { container-type: size; display: grid; place-items: center; width: 100%; margin: 0; }
.mount :global(canvas) { max-width: 100cqmin; }
.advice { display: flex; align-items: center; gap: 1.5rem; min-height: 4.5rem; margin: 0; padding: 0.5rem 1rem; }
.advice button { flex: none; }
