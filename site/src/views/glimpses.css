.briefing { display: grid; gap: 1.25rem; justify-items: start; }
.briefing h2 { font-size: clamp(2rem, 4vw, 2.8rem); }
.briefing .lead { max-width: 44rem; }
.cast { display: flex; flex-wrap: wrap; gap: 1rem 1.5rem; margin-block: 0.5rem; }
.cast figure { grid-template-columns: repeat(2, minmax(0, 170px)); gap: 0.5rem 2px; }
.cast figcaption { grid-column: 1 / -1; font-size: 1rem; }

.glimpse {
  display: grid;
  grid-template-columns: minmax(0, 1fr);
  gap: 1rem;
  justify-items: center;
  max-width: 44rem;
  margin-inline: auto;
  outline: none;
}
.progress { display: flex; align-items: center; gap: 1rem; width: 100%; font-variant-numeric: tabular-nums; }
.progress span { flex: none; }
.progress progress { flex: 1; min-width: 0; }

.question { display: grid; grid-template-columns: minmax(0, 1fr); gap: 1rem; justify-items: center; width: 100%; }

.stage {
  display: grid;
  grid-template: minmax(0, 1fr) / minmax(0, 1fr);
  place-items: center;
  width: 100%;
  height: clamp(336px, 100dvh - 20rem, 440px);
  background: var(--stage);
  color: var(--ink);
  font: 1.5rem var(--font-heading);
}
.stage > :global(*) { grid-area: 1 / 1; }
.stage button { font: 1rem var(--font-sans); }

/* A glimpse is shown at its true size, however narrow the window is. */
.flash { visibility: hidden; }
.flash.is-shown { visibility: visible; }
.flash :global(canvas) { max-width: none; }

.answers { display: grid; grid-template-columns: repeat(2, minmax(0, 1fr)); gap: 1rem; width: 100%; }
.answers button { height: 3.75rem; gap: 1rem; font: 1.5rem var(--font-heading); touch-action: manipulation; }

@media (hover: none) { .answers kbd { display: none; } }
@media (width < 24rem) { .stage { width: calc(100% + 2rem); margin-inline: -1rem; } }

/* On a phone that's on its side, the answers go to the left and right of the stage. */
@media (height < 30rem) and (width >= 34rem) {
  .question { grid-template-columns: minmax(0, 1fr) 336px minmax(0, 1fr); gap: 0.5rem; }
  .stage { grid-area: 1 / 2; height: clamp(320px, 100dvh, 336px); }
  .answers { display: contents; }
  .answers button { flex-direction: column; gap: 0.25rem; width: 100%; height: auto; padding-inline: 0; }
  .answers kbd { order: 1; }
}
