@import "stet/look";
@import "./scrolling.css";

@palette { color: #c4301f; gray: warm }

:root {
  --ink: #2b1d2e;
  --soft-ink: #665563;
  --paper: #fff6e3;
  --sheet: #fffdf7;
  --rule: #e3d2b2;
  --red: #c4301f;
  --dark-red: #9e2420;
  --gold: #ffc53d;
  --serif: "Iowan Old Style", "Palatino Linotype", Palatino, Georgia, serif;
}

:root, body, main { margin: 0; background: var(--paper); color: var(--ink) }
h1, h2, h3 { font-family: var(--serif) }

canvas { display: block; width: 100% }

.masthead { display: flex; flex-wrap: wrap; align-items: center; gap: 0.4rem; padding: 0.5rem 1rem }

.masthead h1 {
  margin: 0 auto 0 0;
  padding: 0.2rem 0.8rem;
  border-radius: 0.3rem;
  background: var(--red);
  color: var(--paper);
  font-size: 1.1rem;
  line-height: 1.3;
  rotate: -1.5deg;
}

.tools { display: flex; gap: 0.3rem }
.tools button { border: none; border-radius: 50%; background: var(--paper); color: var(--ink) }
.tools button:hover { background: var(--gold) }

aside { display: grid; gap: 0.9rem }

.desk {
  display: grid;
  grid-template-columns: minmax(0, 1fr);
  gap: 1.25rem;
  align-items: start;
  max-width: 44rem;
  margin: 0 auto;
  padding: 1rem;
}

.eyebrow {
  margin: 0;
  font: 700 0.7rem/1.6 var(--font-sans);
  letter-spacing: 0.08em;
  text-transform: uppercase;
  text-wrap: wrap;
  color: var(--soft-ink);
}

.wishes { display: flex; flex-wrap: wrap; gap: 0.2rem 0.9rem }
.wish { display: inline-flex; align-items: center; gap: 0.25rem; font-weight: 600 }
.wish svg { color: var(--red) }

/* Up to this width the page is one column. Past it, the story, the vote and the roster stand side by
   side. src/ui/scrolling.stet reads `--layout` to tell which. */
@media (width > 1050px) {
  :root { --layout: wide }

  /* The masthead floats in the sky. */
  .masthead { position: absolute; inset: 0 0 auto; padding: 0.6rem 1.5rem }
  .masthead h1 { font-size: 1.35rem }

  .desk {
    grid-template-columns: minmax(0, 5fr) minmax(0, 9fr) minmax(0, 4.6fr);
    gap: 1.75rem;
    max-width: 92rem;
    padding: 1rem 1.5rem 1.5rem;
  }

  /* The last chapter is the longest, and has no vote to make room for. */
  .desk:has(.ending) { grid-template-columns: minmax(0, 7.5fr) minmax(0, 6.5fr) minmax(0, 4.6fr) }

  /* The by-laws run across the top of the desk. */
  .by-laws { display: flex; grid-column: 1 / -1; order: -1; align-items: baseline; gap: 1rem; margin: -0.4rem 0 -1.2rem }
  .by-laws ul { grid-auto-columns: minmax(0, 1fr); grid-auto-flow: column; margin: 0 }
}

@media (max-width: 640px) {
  .masthead { padding-bottom: 0.2rem }
  .masthead .clock { order: 1; width: 100%; padding: 0 }
}

@media (min-width: 1700px) and (min-height: 950px) {
  :root { font-size: 120% }
}

/* A high-contrast theme replaces every color, and drops shadows. So each sheet gives whatever it marks
   by those another mark there. Nothing is faded either, since the theme has its own gray. */
@media (forced-colors: active) {
  button:disabled { opacity: 1 }
}
