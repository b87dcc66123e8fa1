.paper { position: relative; display: block; padding: 0; border: 0; }
.paper.dropping { outline: 3px dashed var(--fine); outline-offset: 3px; }

/* These lie over the top of the pad. They're placed from its sheet's top, so they clear its header. */
.hint, .reading { position: absolute; inset: 3.5rem 1rem auto; text-align: center; pointer-events: none; }
.hint { color: #6b6455; }
.reading b { padding: 0.25rem 0.5rem; border-radius: var(--radius); background: var(--ink); color: white; }
