.breakdown { display: grid; gap: 1rem }
.bar { display: flex; gap: 2px; height: 0.875rem; border-radius: 0.3rem; overflow: hidden; background: var(--muted) }
.bar > span { min-width: 3px }
.swatch { display: inline-block; width: 0.65em; height: 0.65em; margin-inline-end: 0.45em; border-radius: 2px }
.bar, .swatch { print-color-adjust: exact }

.collected { background: var(--bales-collected) }
.requested { background: var(--bales-requested) }
.reserved { background: var(--bales-reserved) }
.free { background: var(--bales-free) }
