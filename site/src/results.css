.which-rounds { display: flex; flex-wrap: wrap; width: fit-content; margin: 0 auto 1rem }
.which-rounds button { min-height: 2.25rem }

.results { display: grid; grid-template-columns: minmax(0, 1fr); gap: clamp(2.5rem, 6vw, 4rem); margin-bottom: 2.5rem }

footer { display: grid; justify-items: center; gap: 1rem; text-align: center }
footer p { color: var(--muted-foreground); text-wrap: balance }
footer :global(button) { height: auto; min-height: 2.9rem; padding-inline: 1.75rem; font-size: 1.05rem; white-space: normal }
.blind-offer { display: grid; justify-items: center; gap: 0.4rem }
