.walk { display: grid; grid-template-columns: minmax(0, 1fr); gap: 1rem; width: 100%; max-width: 480px; }
.wall { display: grid; place-items: center; aspect-ratio: 1; min-height: 0; background: var(--wall); }
.controls { container-type: inline-size; display: flex; align-items: center; gap: 0.75rem; }
.controls button { flex: none; min-width: 8.25rem; }
.controls input { flex: 1; min-width: 0; }
.distance {
  flex: none;
  width: 5.25rem;
  text-align: end;
  font-size: 0.875rem;
  font-variant-numeric: tabular-nums;
  color: var(--muted-foreground);
}

@container (width < 20rem) { .distance { display: none; } }
