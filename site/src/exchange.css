.exchange { display: grid; grid-template-columns: minmax(0, 1fr); gap: .85rem; justify-self: stretch; padding: 1rem; border: 1px solid color-mix(in srgb, var(--primary) 35%, transparent); border-radius: var(--radius); background: color-mix(in srgb, var(--primary) 6%, var(--card)) }
.exchange p { margin: 0 }
.exchange small { white-space: nowrap }
.words { margin-top: .4rem; padding-inline-start: .75rem; border-inline-start: 3px solid var(--muted-foreground) }
.request { display: flex; gap: .5rem; align-items: baseline; margin-top: .5rem; font-weight: 500 }
.request .badge { flex: none }
