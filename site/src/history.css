.history { display: grid; grid-template-columns: minmax(0, 1fr); gap: 1.1rem }
.history > button { justify-self: start; min-height: 2.75rem }
.comparison { padding-left: 1rem; border-left: 3px solid var(--primary-text); font-weight: 600 }

/* A row's tint reaches a little past the table on each side. */
.rounds { --overhang: 10px; margin-inline: calc(-1 * var(--overhang)); padding-inline: var(--overhang); overflow: auto }

table { font-variant-numeric: normal }
th, td { vertical-align: middle; white-space: nowrap }
th { position: relative; z-index: 1; height: 2rem; padding-block: 0; border: 0; box-shadow: 0 1px var(--input) }
th:last-child { width: 60% }
td { padding-block: 4px; background: var(--tint) }
td:first-child { box-shadow: calc(-1 * var(--overhang)) 0 var(--tint) }
td:last-child { box-shadow: var(--overhang) 0 var(--tint) }

tbody tr { --tint: transparent; position: relative }
tbody tr:hover { --tint: var(--muted) }
tbody tr:has([aria-current=true]) { --tint: var(--selected) }

@media (pointer: coarse) {
  th { height: 2.75rem }
}

.row-link { min-width: 2.25rem; padding: 0.3rem; border-radius: var(--radius); background: var(--secondary); font-weight: 600; text-align: center }
.row-link[aria-current=true] { background: var(--primary); color: var(--primary-foreground) }

/* The button covers its whole row, and the focus is shown around that. */
.row-link::after { content: ""; position: absolute; inset: 0 }
.row-link:focus-visible { outline: none }
.row-link:focus-visible::after { outline: 2px solid var(--ring); outline-offset: -2px }

/* The look shrinks a button that's pressed, and this one would then stop covering its row. */
.row-link:active { scale: none }

.pull { display: grid; grid-template-columns: minmax(0, 1fr) 8.5rem; align-items: center }
.pull strong { font-variant-numeric: tabular-nums; text-align: right; white-space: normal }

@media (max-width: 38rem) {
  th, td { padding-inline: 0.3rem; font-size: 0.85rem }
  th { white-space: normal }
  .pull { grid-template-columns: minmax(0, 1fr) }
}

/* On a phone with text of 20 px or more, the pull goes under the rest of its row. */
@media (max-width: 16rem) {
  tr { display: grid; grid-template-columns: 3.2rem 1fr 1fr }
  th, td { align-content: center; height: auto }
  th:last-child, td:last-child { grid-column: 1 / -1; width: auto }
  th:not(:last-child), td:not(:last-child) { border: 0; box-shadow: none }
  td:last-child { box-shadow: none }
}

@media print {
  th, td { padding-inline: 6px }
  th { border-bottom: 1px solid var(--input); box-shadow: none }
}
