.desk-row { --edge: var(--primary); position: relative; display: grid; grid-template-columns: minmax(0, 1fr) auto; gap: .6rem 1.5rem; align-items: start; margin: 0; padding: .85rem 1rem .85rem 1.25rem; box-shadow: inset 4px 0 var(--edge) }
.desk-row + .desk-row { border-top: 1px solid var(--border) }
.desk-row:hover { background: color-mix(in srgb, var(--edge) 5%, var(--card)) }
.is-overdue, .is-to_redo { --edge: var(--bad) }
.is-built { --edge: var(--hi-vis) }
.is-to_build { --edge: var(--good) }
.desk-row p { margin: 0 }

.subject { display: grid; grid-template-columns: minmax(0, 1fr); gap: .15rem; grid-column: 1 / -1 }
.subject > a { color: inherit; font-size: 1rem; font-weight: 600; text-decoration: none }
.subject > a::after { content: ""; position: absolute; inset: 0 }
.about { display: flex; flex-wrap: wrap; gap: 0 .9rem; align-items: center }
.extra { display: inline-flex; gap: .25rem; align-items: center }
.extra :global(svg) { width: 1em; height: 1em }
.desk-row .plan { display: flex; gap: .5rem; align-items: baseline; margin-top: .25rem }
.plan .badge { flex: none }
.desk-row .note { margin-top: .25rem }

/* The link covers the whole row, so the buttons have to sit above it. */
.buttons { position: relative; grid-column: 1 / -1; justify-self: start }
.buttons:empty { display: none }

.when, .hours { display: grid }
.when strong { font-weight: 500 }
.hours { text-align: end }
.hours strong { font-size: 1.25rem; line-height: 1.15; font-variant-numeric: tabular-nums }
.is-overdue .when strong, .is-to_redo .hours strong { color: var(--bad) }

@media (min-width: 62rem) {
  .desk-row { grid-template-columns: minmax(0, 1fr) 12rem 5rem }
  .subject { grid-column: auto }
}
