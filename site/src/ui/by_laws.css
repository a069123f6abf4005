ul { display: grid; flex: 1; gap: 0.35rem 1rem; margin: 0.4rem 0 0; padding: 0; list-style: none }

li {
  margin: 0;
  padding-inline-start: 0.55rem;
  border-inline-start: 4px solid;
  font-size: 0.78rem;
  line-height: 1.3;
}

b { margin-inline-end: 0.15rem; font: 700 0.95rem/1.2 var(--serif) }
