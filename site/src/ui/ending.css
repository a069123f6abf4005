ul { margin: 0; padding: 0; list-style: none }
li { margin: 0 }

.lantern {
  flex: none;
  box-sizing: border-box;
  width: 1em;
  height: 1em;
  border-block: 0.12em solid var(--ink);
  border-radius: 45%;
  background: radial-gradient(ellipse 22% 60%, rgb(255 255 255 / 0.4) 95%, transparent), #b9adb0;
}

.goals li { display: flex; align-items: center; gap: 0.4rem; font-size: 0.8rem; line-height: 1.5 }
.goals small { margin-inline-start: auto; white-space: nowrap; color: var(--soft-ink) }
.goals .lantern, .lit .lantern { background-color: var(--gold) }
.goals .lost .lantern { background-color: #55606e }
.goals .lost small { font-weight: 700; color: var(--red) }
.lit .lantern { box-shadow: 0 0 1.4rem 0.3rem rgb(255 197 61 / 0.7) }

.ending { display: grid; gap: 0.8rem }
.ending h2 { margin: 0; font-size: 1.5rem }
.ending p { margin: 0; color: var(--soft-ink) }

.results { display: grid; grid-template-columns: repeat(3, 1fr); gap: 0.6rem }

.results li {
  display: grid;
  align-content: start;
  justify-items: center;
  gap: 0.3rem;
  padding: 1.1rem 0.5rem 0.8rem;
  border: 2px dashed var(--rule);
  border-radius: 0.7rem;
  text-align: center;
}

.results .lit { border: 2px solid var(--ink); background: var(--ink); color: var(--paper) }
.results .lantern { font-size: 2.8rem }
.results .lit .lantern { border-color: var(--red) }
.results b { font: 700 1.25rem/1.2 var(--serif) }
.results small { color: inherit; line-height: 1.3 }

/* A lantern is a picture, so it keeps its colors. One that's unlit is darker than usual. */
@media (forced-colors: active) {
  .lantern { forced-color-adjust: none; border: solid CanvasText; border-width: 0.12em 1px; background: var(--ink) }
}
