.studio { display: grid; grid-template-columns: minmax(0, 1fr); gap: 1rem; }
hgroup { display: grid; gap: 0.25rem; }

/* The two hints share one place, so that the switch moves nothing. */
hgroup p { grid-area: 2 / 1; color: var(--muted-foreground); }
hgroup .pin-hint { color: var(--fine); }
.unsaid { visibility: hidden; }

.bar { display: flex; align-items: center; gap: 1.5rem; }
.pin-switch { justify-self: start; margin: 0; }
.bench { display: grid; grid-template-columns: repeat(3, minmax(0, 1fr)); gap: 1.25rem 1.5rem; align-items: start; }
.sheet { container-type: inline-size; position: relative; display: grid; grid-template-columns: minmax(0, 1fr); gap: 0.5rem; }
.sheet header { display: flex; align-items: center; height: 2rem; }
.sheet header h3 { flex: 1; min-width: 0; line-height: 1; }
.sheet header > :global(button), .tools > button { flex: none; gap: 0.25rem; padding-inline: 0.375rem; }
.tools { display: flex; flex-wrap: wrap; align-items: center; justify-content: space-between; }

/* This fills the gap between a pad and its tools, so that nothing moves as its words come and go. */
.unsaved { height: 1.5rem; margin-block: -0.5rem; line-height: 1.5rem; white-space: nowrap; }
.sheet > :global(.walk) { gap: 1.5rem; }

.sheet > :global(.paper) { position: relative; display: block; padding: 0; border: 0; }
.sheet > :global(.paper.dropping) { outline: 3px dashed var(--fine); outline-offset: 3px; }
.hint { position: absolute; inset: 3.5rem 1rem auto; color: #6b6455; text-align: center; pointer-events: none; }
.hint b { padding: 0.25rem 0.5rem; border-radius: var(--radius); background: var(--ink); color: white; }
h3 { margin: 0; font: 1.25rem var(--font-heading); }
.waiting {
  display: grid;
  place-content: center;
  justify-items: center;
  gap: 1rem;
  aspect-ratio: 1;
  padding: 2rem;
  background: var(--wall);
  text-align: center;
}
.waiting button { background: var(--card); }

/* A narrow column has room for the tools' names, but not for their icons too. */
@container (width < 21.5rem) { .tools :global(svg) { display: none; } }
@container (width < 16.5rem) { .segmented button { padding-inline: 0.5rem; } }

/* This notice's room is kept for it, so that nothing moves as it comes and goes. */
.paleness { min-height: 3lh; font-size: 0.875rem; font-weight: 600; line-height: 1.3; }

@media (width < 56rem) { .bench { grid-template-columns: repeat(auto-fit, minmax(15rem, 1fr)); } }

/* Where there's room, the last step's buttons move up beside the heading. */
@media (width >= 56rem) {
  .studio { grid-template-columns: minmax(0, 1fr) auto; gap: 0.75rem; }
  .studio > :global(*) { grid-column: 1 / -1; }
  .studio > hgroup { grid-area: 1 / 1; }
  .studio > .handover { grid-area: 1 / 2; align-self: center; }
  .paleness { position: absolute; inset: auto 0 100%; min-height: 0; }
}

/* On a phone the pads are stacked, so Undo follows you down the page. */
@media (width < 36rem) {
  .bar { display: contents; }
  .toolbar { position: sticky; top: 0; z-index: 2; margin-inline: -2px; padding-block: 0.25rem; background: var(--background); }
}
