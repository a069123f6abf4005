.vote { display: grid; gap: 0.6rem; max-width: none }

h2 { margin: 0; font-size: 1.3rem; line-height: 1.1 }

.answers { display: grid; grid-template-columns: repeat(auto-fit, minmax(14rem, 1fr)); gap: 0.75rem }

.pleas { display: flex; flex-wrap: wrap; align-items: center; gap: 0.3rem }

.plea {
  position: relative;
  display: inline-flex;
  align-items: center;
  gap: 0.25rem;
  padding: 0.2rem 0.6rem;
  border: 1px solid var(--rule);
  border-radius: 1rem;
  background: var(--sheet);
  font-size: 0.8rem;
}

.plea input { position: absolute; inset: 0; width: 100%; height: 100%; margin: 0; opacity: 0; cursor: pointer }
.plea:hover { border-color: var(--soft-ink) }
.plea:has(:checked) { border-color: var(--ink); background: var(--ink); color: var(--paper) }
.plea:has(:focus-visible) { outline: 2px solid var(--ink); outline-offset: 2px }

.barred { flex-basis: 100%; margin: 0; font-size: 0.78rem; line-height: 1.3; color: var(--soft-ink) }

.actions { display: grid; gap: 0.5rem; padding-top: 0.3rem; background: var(--paper) }

footer {
  display: flex;
  flex-wrap: nowrap;
  align-items: center;
  gap: 1rem;
  margin: 0;
  padding: 0.35rem 0;
  border-top: 1px solid var(--rule);
}

footer p { flex: 1; margin: 0; font-size: 0.86rem; line-height: 1.3; color: var(--soft-ink) }
footer .verdict { font: 700 1.1rem/1.2 var(--serif); color: var(--ink) }
footer button { flex: none; min-width: 8.5rem }

@media (pointer: coarse) {
  .plea { padding: 0.5rem 0.75rem }
}

@media (forced-colors: active) {
  .plea:has(:checked) {
    forced-color-adjust: none;
    border-color: CanvasText;
    outline-color: CanvasText;
    background: CanvasText;
    color: Canvas;
  }
}
