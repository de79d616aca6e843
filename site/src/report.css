.report { display: grid; gap: 1.25rem }

.figures { display: grid; grid-template-columns: repeat(4, 1fr); gap: 1.25rem; margin: 0 }
.figures > div { padding-left: 1rem; border-left: 3px solid var(--border) }
.figures > div:first-child { border-color: var(--primary-text) }
.figures > div:first-child .value { color: var(--primary-text) }
dt { color: var(--foreground); font-size: 0.95rem; font-weight: 600 }
dd { margin: 0 }
.value { font: 700 clamp(1.5rem, 3.4vw, 2.4rem) / 1.25 var(--font-heading) }
.note, .chart p { color: var(--muted-foreground); font-size: 0.9rem }

.charts { display: grid; grid-template-columns: repeat(auto-fit, minmax(min(19rem, 100%), 1fr)); gap: 1.25rem }
.chart { padding: 1.1rem 1.25rem }
.chart h3 { margin-bottom: 0.6rem; font-size: 1.25rem }
.chart p { margin-top: 0.7rem }

.bar-row { display: grid; grid-template-columns: 5.2rem minmax(0, 1fr) 4.2rem; align-items: center; gap: 0.5rem; font-size: 0.95rem }
.bar-row strong { font-variant-numeric: tabular-nums; text-align: right; white-space: nowrap }

/* A margin goes under its figure, so that every chart's bars have the same room. */
.bar-row strong:has(small) { line-height: 0.9; white-space: normal }
.bar-row small { display: inline-block; min-width: 100%; color: var(--muted-foreground); font-size: 0.8rem; font-weight: 400; white-space: nowrap }

svg { width: 100%; height: 36px; overflow: visible }
.bar { fill: light-dark(#e5907c, #a8412e) }
.bar.hollow { fill: none; stroke: var(--primary-text); stroke-width: 1.5 }
.zero { stroke: var(--muted-foreground) }
.sample { fill: var(--foreground); fill-opacity: 0.75; stroke: var(--card) }

@media (max-width: 52rem) {
  .figures { grid-template-columns: 1fr 1fr; gap: 1.25rem 0.75rem }
  .figures > div { padding-left: 0.7rem }
}

/* On a phone with text of 17 px or more, a bar goes under its name and figure. */
@media (max-width: 19.5rem) {
  .figures { grid-template-columns: 1fr }
  .bar-row { grid-template-columns: 1fr auto; grid-auto-flow: dense; row-gap: 0 }
  .bar-row svg { grid-column: 1 / -1 }
}
