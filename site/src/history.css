.history { display: grid; grid-template-columns: minmax(0, 1fr); gap: 1.1rem }
.history > button { justify-self: start; min-height: 2.75rem }
.comparison { padding-left: 1rem; border-left: 3px solid var(--primary-text); font-weight: 600 }

.history :global(td) { vertical-align: middle }
.history :global(th:last-child) { width: 60% }

.row-link { min-width: 2.25rem; padding: 0.3rem; border-radius: var(--radius); background: var(--secondary); font-weight: 600; text-align: center }
.row-link[aria-current=true] { background: var(--primary); color: var(--primary-foreground) }

/* The look shrinks a button that's pressed, and this one would then stop covering its row. */
.row-link:active { scale: none }

.pull { display: grid; grid-template-columns: minmax(0, 1fr) 8.5rem; align-items: center }
.pull strong { font-variant-numeric: tabular-nums; text-align: right; white-space: normal }

@media (max-width: 38rem) {
  .history :global(:is(th, td)) { padding-inline: 0.3rem; font-size: 0.85rem }
  .history :global(th), .history :global(th *) { white-space: normal }
  .pull { grid-template-columns: minmax(0, 1fr) }
}
