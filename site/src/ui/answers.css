.answer {
  position: relative;
  display: flex;
  flex-direction: column;
  align-items: stretch;
  gap: 0.35rem;
  padding: 0.6rem 0.75rem;
  border: 2px solid var(--rule);
  border-radius: 0.7rem;
  background: var(--sheet);
  font-size: 0.84rem;
  font-weight: 400;
  line-height: 1.35;
  color: var(--ink);
  opacity: 1;
  transition: border-color 0.15s, box-shadow 0.15s, background 0.3s;
}

/* The radio button covers its card, so the whole card takes a click. */
input, input:disabled { position: absolute; inset: 0; width: 100%; height: 100%; margin: 0; opacity: 0 }
input:enabled { cursor: pointer }

.answer:has(:enabled):hover { border-color: var(--soft-ink) }
.answer:has(:enabled:checked) { border-color: var(--red); box-shadow: 0 3px 0 var(--red) }
.answer:has(:focus-visible) { outline: 2px solid var(--ink); outline-offset: 2px }
.answer.won { border-color: var(--ink); background: #ffefbf }
.answer.lost { border-style: dashed; background: none }

.title { display: flex; align-items: center; gap: 0.5rem }
.title strong { font: 700 1.08rem/1.15 var(--serif) }
.title small { margin-inline-start: auto; white-space: nowrap; color: var(--soft-ink) }

.paddle {
  flex: none;
  display: grid;
  place-items: center;
  width: 1.6rem;
  height: 1.6rem;
  border-radius: 50%;
  font: 700 0.95rem var(--serif);
}

.paddle-left { background: var(--gold) }
.paddle-right { background: var(--ink); color: var(--paper) }

.about { display: grid; gap: 0.2rem }
q { font: italic 0.92rem/1.3 var(--serif) }
.errand { color: var(--soft-ink) }

.supporters { display: grid; margin-top: 0.25rem; padding-top: 0.3rem; border-top: 1px solid var(--rule) }

em {
  padding: 0 0.4em;
  border-radius: 1em;
  background: var(--red);
  color: white;
  font-size: 0.72rem;
  font-style: normal;
}

/* The border grows inward, so that nothing moves. */
@media (forced-colors: active) {
  .answer:has(:enabled:checked), .answer.won {
    padding: calc(0.6rem - 4px) calc(0.75rem - 4px);
    border: 6px solid CanvasText;
  }
}
