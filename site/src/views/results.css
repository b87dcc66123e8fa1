.results {
  display: grid;
  grid-template-columns: repeat(auto-fit, minmax(min(24rem, 100%), 1fr));
  gap: 2rem 3.5rem;
  align-items: start;
}
.results > .stack { --gap: 1.25rem; }
.results h2 { font-size: clamp(2rem, 4vw, 2.6rem); line-height: 1.1; }
.edge { justify-items: center; padding: 1.5rem 0 1rem; background: var(--wall); text-align: center; }
.edge :global(canvas) { max-width: none; }
.edge figcaption { padding: 0.5rem 1rem 0; }

@media (width < 24rem) { .edge { margin-inline: -1rem; } }
