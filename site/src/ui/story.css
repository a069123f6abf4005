.story { outline: none }

p { margin: 0.4rem 0 0.7rem; font: 1.08rem/1.5 var(--serif) }

mark {
  padding: 0;
  background: none;
  font-weight: 700;
  text-decoration: underline dotted;
  text-underline-offset: 0.2em;
  cursor: help;
}

label, small { font-size: 0.8rem; font-weight: 400; color: var(--soft-ink) }

/* The theme gives a mark dark text, which needs the background that goes with it. */
@media (forced-colors: active) {
  mark { background: Mark }
}
