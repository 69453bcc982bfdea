.bars { display: grid; gap: .6rem; padding: 0; list-style: none }
.bars li { display: grid; grid-template-columns: minmax(7rem, 1fr) 3fr 4.5rem; gap: .75rem; align-items: center; margin: 0 }
.bars strong { text-align: end; font-variant-numeric: tabular-nums }
.track { border-radius: 4px; background: var(--muted) }
.bar { display: block; min-width: 3px; height: 1.1rem; border-radius: 4px; background: var(--hi-vis); print-color-adjust: exact }
