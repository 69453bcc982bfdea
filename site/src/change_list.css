.changes { display: grid; grid-template-columns: minmax(0, 1fr); gap: .5rem; margin: .5rem 0 0; padding: .6rem .75rem; border-radius: var(--radius); background: var(--muted); font-size: .875rem }
.changes > div { display: grid; grid-template-columns: minmax(0, 1fr); gap: .15rem }
.changes dt { color: inherit; font-weight: 600 }
.changes dd { display: grid; grid-template-columns: 2.75em minmax(0, 1fr); gap: .25rem; margin: 0 }
