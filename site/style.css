@import "stet/look";

@palette { color: #0f6b6b; gray: warm }

/* The page is paper on a dark desk. Gold is always the writer's, teal the traveler's and plum Monday's. */
:root {
  --font-sans: "Iowan Old Style", "Palatino Linotype", Palatino, Georgia, "Liberation Serif", serif;
  --font-heading: var(--font-sans);
  --font-letters: "American Typewriter", "Courier Prime", "Courier New", "Liberation Mono", monospace;
  --font-size: 17px;
  --radius: 6px;

  --desk: #14282f;
  --on-desk: #ecdfc2;
  --paper: #fbf4e2;
  --rule: #dccfae;
  --pen: #2b2118;
  --faded: #6f624c;
  --gold: #f4d58d;
  --dark-gold: #8a5a0b;
  --teal: #0f6b6b;
  --pale-teal: #b5e0d8;
  --plum: #7b3560;
  --pale-plum: #f0e0e0;
  --red: #b3261e;
}

html { background: var(--desk) }

/* The calendar stays put when the page grows long enough to scroll. A phone's bar takes no room. */
@media (min-width: 34rem) {
  html { scrollbar-gutter: stable }
}

body {
  min-height: 100dvh;
  background: radial-gradient(120% 70% at 50% 0, #24474f, transparent) no-repeat var(--desk);
}

h1, h2, p { margin: 0 }

.paper {
  --secondary: #ece0c1;
  --accent: #e4d5ae;

  padding: 1rem 1.2rem;
  border-radius: 4px;
  color: var(--pen);
  background: var(--paper);
  box-shadow: 0 0 2.5rem #c9a9602e inset, 0 0.5rem 1.2rem #0006;
}

.side { display: grid; grid-template-columns: minmax(0, 1fr); gap: 1rem }

.toast { color: var(--pen); background: var(--paper) }

.caption {
  font-size: 0.78rem;
  font-weight: 700;
  letter-spacing: 0.12em;
  text-transform: uppercase;
}

/* Most searches are over before anyone could read that they're running. */
.pending { animation: hold-back 400ms step-end }

@keyframes hold-back {
  from { opacity: 0 }
}

.writer { --reader: var(--dark-gold); --ribbon: var(--gold) }
.traveler { --reader: var(--teal); --ribbon: var(--pale-teal) }

@media (max-width: 50rem) {
  .paper { padding: 0.5rem 0.6rem }
  .side { gap: 0.5rem }
}

@media (prefers-reduced-motion: reduce) {
  *, ::before, ::after { animation: none !important; transition: none !important }
}
