.forecast { display: grid; gap: 1.5rem 3rem }
.verdict { --gap: 0.75rem; align-self: center; align-items: start; justify-items: start }
.verdict > h2 { margin: 0; font-family: var(--font-heading); font-size: 2rem; line-height: 1.1 }
.alone { grid-column: 1 / -1 }
.topic { display: flex; align-items: center; gap: 0.4rem; font-weight: 600 }

@media (min-width: 52rem) { .forecast { grid-template-columns: 19rem 1fr; padding: 1.75rem } }
