.tools { display: flex; flex-wrap: wrap; align-items: center; justify-content: space-between; }

/* A narrow column has room for the tools' names, but not for their icons too. */
@container (width < 21.5rem) { .tools :global(svg) { display: none; } }
@container (width < 16.5rem) { .segmented button { padding-inline: 0.5rem; } }
