.attempt {
  --room: calc(100dvh - var(--masthead-height) - var(--notice-height, 0rem));
  --field-height: calc(var(--room) - 0.5rem);
  display: grid;
  grid-template: "stage about" auto "stage prompt" 1fr / minmax(0, 1fr) min(21rem, 45%);
  gap: 1.25rem min(2rem, 3vw);
}

.about { grid-area: about }

/* The field is never taller than the room that's left, since the approach is at its bottom. */
.stage {
  grid-area: stage;
  place-self: start center;
  width: min(100%, var(--field-height) * 30 / 26);
  overflow: hidden;
  border-radius: var(--radius);
  box-shadow: var(--lift);
  touch-action: pan-y pinch-zoom;
}
.stage.aiming { cursor: crosshair }
.stage:focus-visible { outline: 2px solid light-dark(#9a8659, #8d7f60); outline-offset: 3px }

.prompt {
  grid-area: prompt;
  align-self: start;
  display: flex;
  flex-wrap: wrap;
  gap: 0.75rem;
  padding: 1.25rem;
}

/* Two buttons share a line if they can, and all else has its own. */
.prompt > :global(*) { flex: 1 1 100% }
.prompt > :global(button) { flex-basis: auto; height: auto; min-height: 2.9rem; padding-inline: 0.5rem; font-size: 1.05rem; white-space: normal }

/* In one column, the field leaves room for the button below it, unless that would make it tiny. It
   goes by set heights, so that it stays put as the words change. The height in pixels is a small
   phone's, which needs the one column however large its text is. */
@media (max-width: 52rem) and (orientation: portrait) and ((min-height: 25rem) or (min-height: 560px)) {
  .attempt {
    --above-field: calc(4.25rem + 5.5vw);
    --below-field: 12.5rem;
    --rest: calc(var(--room) - var(--above-field));
    --field-height: clamp(min(13rem, var(--rest)), var(--rest) - var(--below-field), var(--rest));
    grid-template: "about" "stage" "prompt" / minmax(0, 1fr);
    gap: 0.9rem;
  }

  /* The warm-up has an introduction in place of a tally, unless it follows a notice. */
  .attempt:first-child:not(:has(:global(.tally))) { --above-field: max(7rem, 12rem - 12vw) }

  /* With large text, that would push the approach out of sight, so it follows the field. */
  @media (max-width: 17rem) {
    .attempt:first-child:not(:has(:global(.tally))) { grid-template-areas: "stage" "about" "prompt" }
  }
}

/* In a small window, the panel gives up what room it can to the field. */
@media (max-width: 38rem), (max-height: 32rem), (max-height: 44rem) and (orientation: portrait) {
  .attempt { --below-field: 8.75rem; row-gap: 0.75rem }
  .prompt { gap: 0.4rem; padding: 0.75rem }
}
