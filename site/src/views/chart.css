svg { width: 100%; }
text { font-size: 13px; text-anchor: middle; fill: var(--muted-foreground); }
circle { stroke: currentColor; stroke-width: 2.5; fill: var(--card); }
circle.coarse { fill: currentColor; }
line.flip { stroke: var(--foreground); stroke-width: 1.5; stroke-dasharray: 4 4; }
text.flip { fill: var(--foreground); font-weight: 600; }
figcaption { display: flex; flex-wrap: wrap; justify-content: center; gap: 0 2rem; font-size: 1rem; }

@media (width < 30rem) { text { font-size: 18px; } }
