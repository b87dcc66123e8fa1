/* A pointer goes through to the pad, and so never gives this the focus. */
.key-pen { position: absolute; inset: 0; opacity: 0; pointer-events: none; }
.key-pen:focus { opacity: 1; outline: 2px solid var(--fine); outline-offset: 2px; }

svg { display: block; width: 100%; height: 100%; overflow: visible; fill: none; stroke: #d9531e; }
line { stroke-dasharray: 2 2; }

/* This takes the place of the tools below, which are back as soon as she tabs to them. It
   leaves the gap above them clear for the words about saving. */
p {
  position: absolute;
  z-index: 1;
  inset: calc(100% + var(--gap-under-pad)) -1px auto;
  min-height: 2.625rem;
  background: var(--background);
  font-size: 0.875rem;
  line-height: 1.25;
}
