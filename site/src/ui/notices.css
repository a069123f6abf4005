.changed { max-width: 30rem; margin: 0 auto; padding: 2rem 1rem; text-align: center }
.changed h2 { margin: 0; font-size: 1.5rem }
.changed p { margin: 0.6rem 0 1.2rem; font: 1.08rem/1.5 var(--serif) }

.damaged { margin: 0; padding: 0.4rem 1rem; background: var(--gold); font-weight: 600; text-align: center }
