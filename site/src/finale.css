.finale { display: grid; gap: 1.1rem }
.finale > header { text-align: center }
.finale > header p { margin-top: 0.35rem; color: var(--muted-foreground); text-wrap: balance }

/* When this takes the focus, any notice and the choice of rounds come into sight too. */
h2 { outline: none; scroll-margin-top: calc(9rem + var(--notice-height, 0rem)) }

.versions { display: grid; grid-template-columns: 1fr 1fr; gap: 1.25rem }
figure { margin: 0; min-width: 0 }

.frame { position: relative; overflow: hidden; border-radius: var(--radius); box-shadow: var(--lift) }
.asking .frame { cursor: pointer }
.asking:hover .frame { filter: brightness(1.08) }
.picked .frame { outline: 3px solid var(--primary); outline-offset: 2px }

/* This covers the pond, where no kick goes, so the page doesn't move as the roofs come off. */
.inset { position: absolute; right: 2%; bottom: 2%; width: 50%; overflow: hidden; border: 2px solid var(--card); border-radius: 0.5rem; background: var(--card); print-color-adjust: exact; box-shadow: var(--lift) }
.inset p { font-size: clamp(0.75rem, 1.6vw, 1rem); line-height: 1.4; text-align: center }

figcaption {
  display: grid;
  place-content: center;
  min-height: 3.9rem;
  margin: 0;
  padding-top: 0.6rem;
  text-align: center;
}

/* This has room for its longest words, so that the controls stay put as they change them. */
figcaption:has(.perceived) { min-height: 5.4rem }
figcaption:has(strong) { align-content: start }
figcaption button { min-width: 10rem; min-height: 2.75rem; font-size: 1.05rem; font-weight: 600 }
figcaption strong { color: var(--foreground); font: 700 1.3rem var(--font-heading) }
figcaption span { color: var(--muted-foreground); font-size: 0.95rem; text-wrap: balance }

.controls {
  display: flex;
  flex-wrap: wrap;
  justify-content: space-between;
  gap: 0.75rem 1.25rem;
  padding: 1rem 1.25rem 1.25rem;
}
.controls header { display: flex; flex-basis: 100%; align-items: center; justify-content: space-between; gap: 1rem }
.controls label { flex: none; font-weight: 600 }

.choice { display: grid; gap: 0.25rem }
.choice small { color: var(--muted-foreground) }

@media (max-width: 54rem) {
  figcaption:has(.perceived) { min-height: 8.2rem }
}

@media (max-width: 38rem) {
  .versions { grid-template-columns: 1fr; gap: 0.75rem }
  .choice { flex-basis: 100% }
  .segmented { width: 100% }
  .segmented button { flex: 1; padding-inline: 0.4rem }
}

/* On a phone with text of 17 px or more, a row of buttons may need two lines. */
@media (max-width: 19.5rem) {
  .controls { padding-inline: 0.5rem }
  .controls header, .segmented { flex-wrap: wrap }
}
