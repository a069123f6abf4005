.clock {
  display: flex;
  align-items: baseline;
  gap: 0.5rem;
  margin: 0;
  padding: 0.25rem 0.8rem;
  border-radius: 1.2rem;
  background: var(--paper);
  font-size: 0.8rem;
  white-space: nowrap;
}

b { font: 700 1.15rem/1.3 var(--serif) }
.late span { font-weight: 700; color: var(--red) }
