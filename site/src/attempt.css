.attempt {
  --above-field: calc(var(--masthead-height) + var(--notice-height, 0rem) + 0.5rem);
  display: grid;
  grid-template: "stage about" auto "stage prompt" 1fr / minmax(0, 1fr) min(21rem, 45%);
  gap: 1.25rem min(2rem, 3vw);
}

.about { grid-area: about }

/* The field is never taller than the room that's left, since the approach is at its bottom. */
.stage {
  grid-area: stage;
  place-self: start center;
  width: min(100%, (100dvh - var(--above-field)) * 30 / 26);
  overflow: hidden;
  border-radius: var(--radius);
  box-shadow: var(--lift);
  touch-action: pan-y pinch-zoom;
}
.stage.aiming { cursor: crosshair }
.stage:focus-visible { outline: 2px solid light-dark(#9a8659, #8d7f60); outline-offset: 3px }

.prompt {
  grid-area: prompt;
  align-self: start;
  display: flex;
  flex-wrap: wrap;
  gap: 0.75rem;
  padding: 1.25rem;
  border: 1px solid var(--border);
  border-radius: var(--radius);
  background: var(--card);
}

/* Two buttons share a line if they can, and all else has its own. */
.prompt > :global(*) { flex: 1 1 100% }
.prompt > :global(button) { flex-basis: auto; height: auto; min-height: 2.9rem; padding-inline: 0.5rem; font-size: 1.05rem; white-space: normal }

@media (max-width: 52rem) and (min-height: 25rem) and (orientation: portrait) {
  .attempt {
    --above-field: 13.5rem;
    grid-template: "about" "stage" "prompt" / minmax(0, 1fr);
    gap: 0.9rem;
  }
}

/* On a phone, the button has to be in sight along with the whole field. */
@media (max-width: 38rem), (max-height: 32rem) {
  .attempt { row-gap: 0.75rem }
  .prompt { gap: 0.4rem; padding: 0.75rem }
}
