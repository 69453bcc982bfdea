h1 { margin-top: .4rem; max-width: 46rem }

.question { display: grid; gap: 1.5rem 2.5rem; grid-template-columns: minmax(0, 1fr); align-items: start; margin-top: 1.25rem }
.question > .stack { gap: 1.25rem }

/* On a narrow screen the stakes come first, and the history last. */
@media (width < 68rem) {
  aside { display: contents }
  aside .stakes { order: -1; grid-template-columns: auto auto; padding: .85rem 1rem }
  .history { order: 1 }
}

@media (width >= 68rem) {
  .question { grid-template: auto 1fr / minmax(0, 1fr) 17rem }
  aside { grid-row: span 2 }
}

.actions:empty { display: none }

.stakes { display: grid; grid-template-columns: 1fr; gap: 1rem }
.stakes div { display: block }
.stakes dt { color: var(--muted-foreground); font-size: .875rem }
.stakes dd { margin: 0 }
.stakes .figure { font-size: 1.125rem; font-weight: 650 }

.history { margin: .75rem .5rem 0; padding: 0; list-style: none }
.history li { display: grid; position: relative; margin: 0; padding: 0 0 1rem 1.25rem; border-inline-start: 2px solid var(--border); line-height: 1.3 }
.history li:last-child { border-color: transparent }
.history li p { margin: -.3rem 0 0 }
.history li::before { content: ""; position: absolute; inset: 0 auto auto -6px; width: 10px; height: 10px; border-radius: 50%; background: var(--muted-foreground) }
