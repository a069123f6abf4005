@import "stet/look";

@palette { color: #c4301f; gray: warm }

:root {
  --ink: #2b1d2e;
  --soft-ink: #665563;
  --paper: #fff6e3;
  --sheet: #fffdf7;
  --rule: #e3d2b2;
  --red: #c4301f;
  --gold: #ffc53d;
  --serif: "Iowan Old Style", "Palatino Linotype", Palatino, Georgia, serif;
}

body, main { margin: 0; background: var(--paper); color: var(--ink) }
h1, h2, h3 { font-family: var(--serif) }

canvas { display: block; width: 100% }

.desk {
  display: grid;
  grid-template-columns: minmax(0, 5fr) minmax(0, 9fr) minmax(0, 4.6fr);
  gap: 1.75rem;
  align-items: start;
  max-width: 92rem;
  margin: 0 auto;
  padding: 1rem 1.5rem 1.5rem;
}

.eyebrow {
  margin: 0;
  font: 700 0.7rem/1.6 var(--font-sans);
  letter-spacing: 0.08em;
  text-transform: uppercase;
  text-wrap: wrap;
  color: var(--soft-ink);
}

.wishes { display: flex; flex-wrap: wrap; gap: 0.2rem 0.9rem }
.wish { display: inline-flex; align-items: center; gap: 0.25rem; font-weight: 600 }
.wish svg { color: var(--red) }

@media (max-width: 1050px) {
  .desk { grid-template-columns: minmax(0, 1fr); gap: 1.25rem; max-width: 44rem; padding: 1rem }
}
