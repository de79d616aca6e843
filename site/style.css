@import "stet/look";

/* A media query's rem is the browser's text size, so a 320 px phone is 20rem wide at the usual 16 px,
   and narrower as the text grows. Each part changes a little before it would stop fitting there.

     19.5rem  text of 17 px   The ending's buttons, the charts and the gallery have no room to spare.
     17rem    text of 19 px   By 21 px, the warm-up's introduction would push the approach out of sight.
     16rem    text of 20 px   By 22 px a row of the list of rounds would be too wide, and by 24 px the
                              masthead.

   A query can't use a variable, so these are written out where they apply. test/large_text.py checks them. */

@palette { color: #b23a27; gray: warm }

:root {
  --font-heading: "Iowan Old Style", "Palatino Linotype", Palatino, Georgia, "Liberation Serif", serif;
  --font-size: 1rem;
  --radius: 0.75rem;
  --background: light-dark(#faf5e9, #1c1a16);
  --card: light-dark(#fffdf7, #27241f);
  --secondary: light-dark(#f1e9d5, #312d25);
  --muted: light-dark(#f1ead8, #332f27);
  --border: light-dark(#e0d6bd, #454034);
  --tallest-masthead: 4.75rem;
  --masthead-height: clamp(3.25rem, 9vh, var(--tallest-masthead));
  --page-foot: 1.25rem;
  --mark: #ffd23f;
  --chalk: 13;  /* This is the width of the ball's trail, which a small picture needs more of. */
  --lift: 0 0.4rem 1.4rem -0.6rem rgb(40 30 10 / 0.5);
}

@media (max-width: 38rem) {
  :root { --chalk: 18 }
}

body { min-height: 100dvh; padding: 0 clamp(0.75rem, 3vw, 2rem) var(--page-foot) }
h1, h2, h3, p { margin: 0 }
h1, h2, h3 { font-family: var(--font-heading); letter-spacing: -0.01em }
h2 { font-size: clamp(1.45rem, 3vw, 2rem); line-height: 1.15; text-wrap: balance }

/* While a kick is played, attempt.css sets the width. */
.masthead, main { max-width: var(--page-width, 70rem); margin-inline: auto }

.masthead {
  display: flex;
  align-items: center;
  justify-content: space-between;
  gap: 0.5rem;
  min-height: var(--masthead-height);
}
.masthead h1 { color: var(--primary-text); font-size: clamp(1.15rem, 4vw, 1.9rem) }
.tools { display: flex; flex: none; gap: 0.25rem }

/* On a phone, two buttons take two lines each, so that the masthead doesn't grow and move the field. */
@media (max-width: 28rem) {
  .tools button:not(:only-child) { width: min-content; height: auto; min-height: 2.75rem; padding: 0 0.5rem; border: 1px solid var(--border); line-height: 1.15; white-space: normal }
}

/* On a phone with text of 20 px or more, the buttons go under the title. */
@media (max-width: 16rem) {
  .masthead { flex-wrap: wrap; gap: 0.25rem; padding-block: 0.25rem }
}

.eyebrow {
  margin-bottom: 0.2rem;
  color: var(--primary-text);
  font-size: 0.78rem;
  font-weight: 700;
  letter-spacing: 0.09em;
  text-transform: uppercase;
}

/* This is the page's kind of card. The look already has a class of that name, with other rules. */
.boxed { border: 1px solid var(--border); border-radius: var(--radius); background: var(--card) }

.section-title p { max-width: 46rem; margin-top: 0.5rem; color: var(--muted-foreground) }
