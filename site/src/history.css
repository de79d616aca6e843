.history { display: grid; grid-template-columns: minmax(0, 1fr); gap: 1.1rem }
.history > button { justify-self: start; min-height: 2.75rem }
.comparison { padding-left: 1rem; border-left: 3px solid var(--primary-text); font-weight: 600 }

.history :global(td) { vertical-align: middle }
.history :global(th:last-child) { width: 60% }

.pull { position: relative; display: grid; grid-template-columns: minmax(0, 1fr) 8.5rem; align-items: center }
.pull strong { font-variant-numeric: tabular-nums; text-align: right; white-space: normal }

@media (max-width: 38rem) {
  .history :global(:is(th, td)) { padding-inline: 0.3rem; font-size: 0.85rem }
  .history :global(th), .history :global(th *) { white-space: normal }
  .pull { grid-template-columns: minmax(0, 1fr) }
}
