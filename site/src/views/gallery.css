.hero {
  display: grid;
  grid-template: "plate title" auto "plate beside" 1fr / minmax(0, 480px) minmax(0, 1fr);
  gap: 1rem 3.5rem;
}
.hero h2 { grid-area: title; font-size: clamp(2.1rem, 4.8vw, 3.6rem); line-height: 1.05; }
.plate { grid-area: plate; }
.beside { grid-area: beside; display: grid; gap: 1.5rem; align-content: space-between; }
.copies { display: flex; align-items: end; gap: 1.25rem; }
.copies :global(canvas) { min-width: 0; }

.method { display: grid; gap: 0.75rem; margin-top: 3rem; padding-top: 2rem; border-top: 1px solid var(--border); }
.method p { max-width: 42rem; }
.sum { display: grid; grid-template-columns: 1fr auto 1fr auto 1fr auto 1fr; gap: 0.75rem; margin-top: 0.75rem; }
.sum figure { grid-template-columns: minmax(0, 1fr); min-width: 0; justify-items: center; }
.sum > span { align-self: center; padding-bottom: 1.75rem; font-size: 1.5rem; color: var(--muted-foreground); }

@media (width < 56rem) {
  .hero { grid-template: "title" "plate" "beside" / minmax(0, 480px); justify-content: center; }
  .copies { gap: 0.5rem; }
  .choices { order: -1; }
  .sum { grid-template-columns: 1fr auto 1fr; }
  .sum .plus { grid-column: 1 / -1; justify-self: center; padding: 0; line-height: 1; }
}
