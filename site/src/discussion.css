.discussion { padding-top: 1.25rem; border-top: 1px solid var(--border) }
.discussion form { gap: .5rem }
.comment { display: grid; grid-template-columns: auto minmax(0, 1fr); gap: .75rem }
.comment small { margin-inline-start: .5rem }
.comment p { margin: 0 }
