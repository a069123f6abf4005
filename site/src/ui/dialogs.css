.reader { width: min(40rem, 100vw - 2rem); max-width: none; background: var(--paper); color: var(--ink) }

header { display: flex; align-items: center; justify-content: space-between }
h2 { margin: 0; font-size: 1.4rem }

dl { display: block; margin: 0 }
dt { margin-top: 0.7rem; font: 700 1.05rem var(--serif); color: var(--red) }
dd { margin: 0.1rem 0 0 }
