.route {
  display: grid;
  grid-auto-columns: minmax(156px, 12.5rem);
  grid-auto-flow: column;
  justify-content: safe center;
  margin: 0;
  padding: 0;
  overflow-x: auto;
  list-style: none;
  background: var(--ink);
  color: #d9ccd6;
  font-size: 0.75rem;
  line-height: 1.3;
}

li { margin: 0; padding: 0.3rem 0.7rem 0.35rem; border-inline-start: 1px solid #4a384d }
li[aria-current] { background: var(--dark-red); color: var(--paper) }

.block, .place { display: flex; align-items: center; gap: 0.3rem; white-space: nowrap }
.block { font-weight: 700; color: var(--gold) }
small { margin-inline-start: auto; font-size: inherit; font-weight: 400; color: inherit; opacity: 0.8 }

.taken { font-weight: 700; color: white }
.missed { text-decoration: line-through; opacity: 0.6 }

.pin { flex: none; width: 0.65rem; height: 0.65rem; border: 1px solid white; border-radius: 50% }
.promised { outline: 2px solid var(--gold) }

@media (forced-colors: active) {
  li[aria-current] { outline: 4px solid CanvasText; outline-offset: -4px }
  small, .missed { opacity: 1 }
}
