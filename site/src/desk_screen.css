header select { width: auto; max-width: 12rem }
.pile { display: grid; grid-template-columns: minmax(0, 1fr); gap: .6rem; margin-top: 1.75rem }
.pile .row { gap: .1rem .6rem }
.pile ul { margin: 0; padding: 0; border: 1px solid var(--border); border-radius: var(--radius); background: var(--card); list-style: none; overflow: hidden }
