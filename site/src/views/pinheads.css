/* A pointer goes through to the pad everywhere but on a head. */
.pins { position: absolute; inset: 0; overflow: clip; pointer-events: none; }

/* The pale rims keep a pin in sight on a dark picture. */
svg {
  position: absolute;
  inset: 0;
  fill: none;
  stroke: #c2410c;
  stroke-width: 1.2;
  filter: drop-shadow(0 0 1px white) drop-shadow(0 0 1px white);
}
.head {
  position: absolute;
  z-index: 1;
  display: grid;
  place-content: center;
  width: 28px;
  height: 28px;
  translate: -50% -50%;
  border: 2px solid white;
  border-radius: 50%;
  background: #c2410c;
  color: white;
  font-size: 14px;
  font-weight: 700;
  cursor: grab;
  pointer-events: auto;
  touch-action: none;
  user-select: none;
}
.head:active { cursor: grabbing; }
.head:focus-visible { outline: 2px solid var(--ink); outline-offset: 0; box-shadow: 0 0 0 4px white; }
