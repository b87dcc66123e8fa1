@import "stet/look";

@palette { color: #a8431f; gray: warm; buttons: ink }

:root {
  --background: light-dark(#f7f1e3, #191816);
  --card: light-dark(#fffcf4, #23211d);
  --secondary: light-dark(#efe7d4, #302d27);
  --muted: light-dark(#efe7d4, #26241f);
  --accent: light-dark(#fffaec, #34302a);
  --border: light-dark(#dcd2ba, #3b372f);
  --input: light-dark(#7d7461, #857d6d);
  --font-heading: "Iowan Old Style", "Palatino Linotype", Palatino, Georgia, serif;
  --font-size: 16px;
  --radius: 6px;
  --wall: light-dark(#e9e1cd, #26241f);

  /* A blend is shown against its own middle tone, so that its surroundings don't dazzle. */
  --stage: #959088;
  --ink: #0e0e16;

  /* Everywhere on the page, rust stands for the fine layer and blue for the coarse one. */
  --fine: light-dark(#a8431f, #f09468);
  --coarse: light-dark(#27607a, #7fbcd6);
}

/* The page's scroll bar would show beside a poster, which is meant to cover the window. */
:root:has(dialog.poster) { overflow: hidden; }

/* The notice of a failed save is at the foot of the window, where it would cover a toast. */
.above-notice { margin-bottom: 4.5rem; }

.page { max-width: 72rem; margin-inline: auto; padding: 0 clamp(1rem, 3vw, 2rem) 4rem; }

.masthead {
  display: flex;
  flex-wrap: wrap;
  align-items: end;
  justify-content: space-between;
  gap: 0.25rem 2rem;
  margin-bottom: clamp(1rem, 3vw, 2.25rem);
  padding-top: 1rem;
  border-bottom: 1px solid var(--border);
}
.masthead h1 { margin: 0; padding-bottom: 0.5rem; font-size: 1.3rem; font-style: italic; font-weight: 500; }

.masthead [role="tablist"] { border: 0; box-shadow: none; }
[role="tabpanel"] { outline: none; }

h2 { margin: 0; font-family: var(--font-heading); font-size: 1.9rem; font-weight: 500; letter-spacing: -0.01em; }
.lead { font-size: 1.125rem; max-width: 36rem; }
.fine { color: var(--fine); }
.coarse { color: var(--coarse); }
.unsaved { font-size: 0.875rem; font-weight: 600; }

p { margin: 0; }
figure { display: grid; gap: 0.5rem; margin: 0; }
figcaption { font-size: 0.875rem; color: var(--muted-foreground); }

.picture { display: block; max-width: 100%; height: auto; aspect-ratio: 1; }
.picture[aria-busy="true"] { background: var(--border); animation: developing 0.8s infinite alternate; }
@keyframes developing { to { opacity: 0.4; } }
