canvas {
  display: block;
  width: 100%;
  aspect-ratio: 1;
  outline: 1px solid var(--border);
  cursor: crosshair;
  touch-action: none;
}
