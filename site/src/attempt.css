/* The field is sized from the set heights of what's around it, so that it stays put as the words
   change. Each is named once here, and test/windows.py checks that they leave the button in sight. */
:global(body):has(.attempt) {
  --field-shape: 30 / 26;  /* The field is 30 m by 26 m. */
  --field-foot: 0.5rem;
  --panel-width: 21rem;
  --panel-gap: 2rem;
}

/* Beside its panel, the field is as large as the window's height allows, so nothing scrolls. */
@media (orientation: landscape) {
  :global(body):has(.attempt) {
    --around-field: calc(var(--tallest-masthead) + var(--field-foot) + var(--page-foot));
    --field-width: max(20rem, (100dvh - var(--around-field)) * var(--field-shape));
    --page-width: calc(var(--field-width) + var(--panel-gap) + var(--panel-width));
  }
}

.attempt {
  --prompt-padding: 1.25rem;
  --status-height: 6rem;
  --prompt-gap: 0.75rem;
  --button-height: 2.9rem;
  --room: calc(100dvh - var(--masthead-height) - var(--notice-height, 0rem));
  --field-height: calc(var(--room) - var(--field-foot));
  display: grid;
  grid-template: "stage about" auto "stage prompt" 1fr / minmax(0, 1fr) min(var(--panel-width), 45%);
  gap: var(--row-gap, 1.25rem) min(var(--panel-gap), 3vw);
}

.about { grid-area: about }

/* The field is never taller than the room that's left, since the approach is at its bottom. */
.stage {
  grid-area: stage;
  place-self: start center;
  width: min(100%, var(--field-height) * var(--field-shape));
  overflow: hidden;
  border-radius: var(--radius);
  box-shadow: var(--lift);
  touch-action: pan-y pinch-zoom;
}
.stage.aiming { cursor: crosshair }
.stage:focus-visible { outline: 2px solid light-dark(#9a8659, #8d7f60); outline-offset: 3px }

.prompt {
  grid-area: prompt;
  align-self: start;
  display: flex;
  flex-wrap: wrap;
  gap: var(--prompt-gap);
  padding: var(--prompt-padding);
}

/* Two buttons share a line if they can, and all else has its own. */
.prompt > :global(*) { flex: 1 1 100% }
.prompt > :global(button) { flex-basis: auto; height: auto; min-height: var(--button-height); padding-inline: 0.5rem; font-size: 1.05rem; white-space: normal }

/* In one column, the field leaves room for the button below it, unless that would make it tiny. The
   height in pixels is a small phone's, which needs the one column however large its text is. */
@media (max-width: 52rem) and (orientation: portrait) and ((min-height: 25rem) or (min-height: 560px)) {
  .attempt {
    --stack-gap: 0.9rem;
    --row-gap: var(--stack-gap);

    /* These three were measured from play.css and style.css, and have to follow a change there. The
       headings are the eyebrow and the h2. The tally is its top margin and one dot, which is an 18th of
       the width less a gap. The introduction takes four lines on a phone, and two on a tablet. */
    --headings-height: 3rem;
    --tally-height: calc(0.6rem + 5.5vw - 0.25rem);
    --introduction-height: max(3.1rem, 8.1rem - 12vw);

    --under-headings: var(--tally-height);
    --above-field: calc(var(--headings-height) + var(--under-headings) + var(--stack-gap));

    /* This reaches to the foot of the button, and the spare covers the prompt's border. */
    --spare: 0.7rem;
    --below-field: calc(var(--row-gap) + var(--prompt-padding) + var(--status-height)
      + var(--prompt-gap) + var(--button-height) + var(--spare));

    --rest: calc(var(--room) - var(--above-field));
    --field-height: clamp(min(13rem, var(--rest)), var(--rest) - var(--below-field), var(--rest));
    grid-template: "about" "stage" "prompt" / minmax(0, 1fr);
  }

  /* The warm-up has an introduction in place of a tally, unless a notice has taken its place. */
  .warm-up:not(:global(.save-notice) + *) { --under-headings: var(--introduction-height) }

  /* On a phone with text of 19 px or more, the introduction follows the field. */
  @media (max-width: 17rem) {
    .warm-up:not(:global(.save-notice) + *) { grid-template-areas: "stage" "about" "prompt" }
  }
}

/* In a small window, the panel gives up what room it can to the field. stage.css shortens its words. */
@media (max-width: 38rem), (max-height: 32rem), (max-height: 44rem) and (orientation: portrait) {
  .attempt { --row-gap: 0.75rem; --prompt-padding: 0.75rem; --status-height: 3.2rem; --prompt-gap: 0.4rem; --spare: 0.75rem }
}
