.pair { display: grid; gap: 1rem; grid-template-columns: minmax(0, 1fr); align-items: start }
@media (min-width: 44rem) {
  .pair { grid-template-columns: 3fr 2fr }
}

.hinted { display: grid; gap: .5rem }
.suggestions { gap: .375rem }
.option { padding-block: .5rem }
.option-text input { width: 100% }

/* On a phone, an option's text gets a line to itself. */
@media (width < 44rem) {
  .option-text { flex-basis: calc(100% - 2.75rem) }
  .option > label { margin-inline: 2.5rem auto }
}
