ul { display: grid; gap: 0.35rem; margin: 0.4rem 0 0; padding: 0; list-style: none }

li {
  display: grid;
  margin: 0;
  padding-inline-start: 0.55rem;
  border-inline-start: 4px solid var(--red);
  font-size: 0.78rem;
  line-height: 1.3;
}

.name { display: flex; flex-wrap: wrap; align-items: baseline; gap: 0 0.35rem }
.errand { margin-inline-start: auto }
.name b { font: 700 0.95rem/1.2 var(--serif) }
small { font-size: 0.76rem; color: var(--soft-ink) }
.errand-promised { padding: 0 0.45em; border-radius: 1em; background: var(--gold); color: var(--ink) }
.restless { font-weight: 700; color: var(--red) }
