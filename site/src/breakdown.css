.breakdown { display: grid; gap: 0.5rem; margin-top: 2rem }
.bar { width: 100%; height: 0.875rem; border-radius: 0.3rem; background: var(--secondary) }
.bar > rect { fill: currentColor }

.swatch {
  display: inline-block;
  width: 0.65em;
  height: 0.65em;
  margin-inline-end: 0.45em;
  border-radius: 2px;
  background: currentColor;
  print-color-adjust: exact;
}

.collected { color: var(--bales-collected) }
.requested { color: var(--bales-requested) }
.reserved { color: var(--bales-reserved) }
.free { color: var(--bales-free) }
