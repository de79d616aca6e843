.gallery { display: grid; grid-template-columns: minmax(0, 1fr); gap: 1.1rem }

.gallery :global([role=tablist]) { display: grid; grid-template-columns: repeat(9, minmax(0, 1fr)); gap: 0.4rem; overflow: visible; border: 0; box-shadow: none }
.gallery :global([role=tab]) { align-items: start; height: auto; margin: 0; padding: 0.25rem; border: 2px solid transparent; border-radius: var(--radius); box-shadow: none }
.gallery :global([role=tab][aria-selected=true]) { border-color: var(--primary-text); background: var(--card) }
.gallery :global([role=tabpanel]) { margin: 0; padding: 0 }

/* The look gives the chosen one a high-contrast theme's text color, which needs its own background. */
@media (forced-colors: active) {
  .gallery :global([role=tab][aria-selected=true]) { border-color: Highlight; background: Highlight }
}

.thumbnail { --chalk: 44; position: relative; display: grid; gap: 0.2rem; width: 100%; font-size: 0.85rem; white-space: normal }
.thumbnail :global(svg) { height: auto; border-radius: 0.5rem }

.pair { --chalk: 18; display: grid; grid-template-columns: 1fr 1fr 17rem; gap: 1.25rem }
figure { margin: 0; min-width: 0 }
.frame { overflow: hidden; border-radius: var(--radius) }
figcaption { margin-top: 0.5rem; color: var(--muted-foreground); font-size: 0.95rem; text-align: center }
figcaption strong { color: var(--foreground); white-space: nowrap }

.split-up { align-self: start; padding: 1.1rem 1.25rem }
.setup, dd { color: var(--muted-foreground) }
dl { display: block; margin: 0 }
dt { margin-top: 1rem; color: var(--foreground); font-size: 0.95rem; font-weight: 600 }
dd { margin: 0; font-size: 0.9rem }
dd strong { display: block; color: var(--foreground); font: 700 1.7rem / 1.3 var(--font-heading) }

@media (max-width: 52rem) {
  .gallery :global([role=tablist]) { grid-template-columns: repeat(5, minmax(0, 1fr)); gap: 0.1rem }
  .pair { --chalk: 28; grid-template-columns: 1fr 1fr; gap: 0.75rem }
  .split-up { grid-column: 1 / -1 }
  figcaption strong { display: block }
}

/* On a phone with text of 17 px or more, a thumbnail needs more room for its pull. */
@media (max-width: 19.5rem) {
  .gallery :global([role=tablist]) { grid-template-columns: repeat(3, minmax(0, 1fr)) }
}

/* A row of thumbnails that's pushed to the next sheet would be printed over the pair's paths. */
@media print {
  .gallery :global([role=tablist]) { break-inside: avoid }
}
