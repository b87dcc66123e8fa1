.tuner {
  display: grid;
  grid-template-columns: repeat(auto-fit, minmax(min(15rem, 100%), 1fr));
  gap: 1rem 2.5rem;
  align-items: start;
}
label { margin: 0; font-weight: 400; }
b { font-variant-numeric: tabular-nums; }
input { width: 100%; }
[role="status"] { font-weight: 600; }
.basis { font-size: 0.875rem; color: var(--muted-foreground); }
