.lede { margin-top: 0.75rem; color: var(--muted-foreground) }

#blind-note { color: var(--muted-foreground); font-size: 0.85rem; line-height: 1.3; text-align: center }

.tally {
  display: grid;
  grid-template-columns: repeat(9, 1fr);
  gap: 0.55rem;
  margin: 0.9rem 0 0;
  padding: 0;
  list-style: none;
}

.tally li { aspect-ratio: 1; margin: 0; border: 2px solid var(--border); border-radius: 50% }
.tally .current { border-color: var(--foreground) }
.tally .done { border: 0; background: var(--muted-foreground) }

/* A wider miss gets a smaller dot, so that the colors needn't be told apart. */
.tally [class*=went-] { border: 0; background: radial-gradient(closest-side, var(--color) var(--fill), var(--border) calc(var(--fill) + 6%)) }
.went-spot_on { --color: #3d8a37; --fill: 100% }
.went-close { --color: #8fb53c; --fill: 76% }
.went-off { --color: #e39a26; --fill: 56% }
.went-fooled { --color: #c8402b; --fill: 36% }

/* A high-contrast theme would take away the fills, so the dots are drawn in its own colors. */
@media (forced-colors: active) {
  .tally li { --color: CanvasText; --border: GrayText; --foreground: CanvasText; --muted-foreground: CanvasText; forced-color-adjust: none }
  .tally li[aria-hidden]:not(.current) { border-width: 1px }
}

/* Above the field, attempt.css allows for these as --introduction-height and --tally-height. */
@media (max-width: 52rem), (max-height: 32rem) {
  .lede { margin-top: 0.4rem; font-size: 0.9rem; line-height: 1.4 }
  .aside { display: none }
  .tally { grid-template-columns: repeat(18, 1fr); gap: 0.25rem; margin-top: 0.6rem }
}
