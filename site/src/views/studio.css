.studio { display: grid; grid-template-columns: minmax(0, 1fr); gap: 1rem; }
hgroup { display: grid; gap: 0.25rem; }

/* The two hints share one place, so that the switch moves nothing. */
hgroup p { grid-area: 2 / 1; color: var(--muted-foreground); }
hgroup .pin-hint { color: var(--fine); }
.unsaid { visibility: hidden; }

.bar { display: flex; align-items: center; gap: 1.5rem; }
.pin-switch { justify-self: start; margin: 0; }
.bench { display: grid; grid-template-columns: repeat(3, minmax(0, 1fr)); gap: 1.25rem 1.5rem; align-items: start; }
.sheet { container-type: inline-size; position: relative; display: grid; grid-template-columns: minmax(0, 1fr); gap: 0.5rem; }
.sheet header { display: flex; align-items: center; height: 2rem; }
.sheet header h3 { flex: 1; min-width: 0; line-height: 1; }
.sheet header > :global(button), .sheet > :global(.tools > button) { flex: none; gap: 0.25rem; padding-inline: 0.375rem; }

/* The gap between a pad and its tools is one line high, and the words about saving fill it, so that
   nothing moves as they come and go. */
.sheet { --gap-under-pad: 1.5rem; }
.unsaved { height: var(--gap-under-pad); margin-block: -0.5rem; line-height: var(--gap-under-pad); white-space: nowrap; }

/* The same gap under her blend keeps its controls level with the pads' tools. */
.sheet > :global(.walk) { gap: var(--gap-under-pad); }

h3 { margin: 0; font: 1.25rem var(--font-heading); }
.waiting {
  display: grid;
  place-content: center;
  justify-items: center;
  gap: 1rem;
  aspect-ratio: 1;
  padding: 2rem;
  background: var(--wall);
  text-align: center;
}
.waiting button { background: var(--card); }

/* This notice's room is kept for it, so that nothing moves as it comes and goes. */
.paleness { min-height: 3lh; font-size: 0.875rem; font-weight: 600; line-height: 1.3; }

@media (width < 56rem) { .bench { grid-template-columns: repeat(auto-fit, minmax(15rem, 1fr)); } }

/* Where there's room, the last step's buttons move up beside the heading. */
@media (width >= 56rem) {
  .studio { grid-template-columns: minmax(0, 1fr) auto; gap: 0.75rem; }
  .studio > :global(*) { grid-column: 1 / -1; }
  .studio > hgroup { grid-area: 1 / 1; }
  .studio > .handover { grid-area: 1 / 2; align-self: center; }
  .paleness { position: absolute; inset: auto 0 100%; min-height: 0; }
}

/* On a phone the pads are stacked, so Undo follows you down the page. */
@media (width < 36rem) {
  .bar { display: contents; }
  .toolbar { position: sticky; top: 0; z-index: 2; margin-inline: -2px; padding-block: 0.25rem; background: var(--background); }
}
