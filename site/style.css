/* The page's colors, and where its masthead, box and slip go. What's inside those is styled beside
   its view, in src/views. */
@import "stet/look";

@palette { color: #1f6f68; gray: warm }

:root {
  --font-sans: ui-rounded, system-ui, sans-serif;
  --font-heading: var(--font-sans);
  --rug: #1c4b4b;
  --paper: #fffaf0;
  --ink: #2e2622;
  --faint-ink: #74675b;
  --rule: #e4d8c2;
  --ginger: #ffb35c;
  color-scheme: light;
  background: var(--rug);
}

/* The box stands on a woven rug. */
body {
  min-height: 100dvh;
  color: var(--paper);
  background:
    repeating-linear-gradient(45deg, #fff1 0 1px, transparent 1px 9px),
    repeating-linear-gradient(-45deg, #0002 0 1px, transparent 1px 9px),
    radial-gradient(circle at 35% 50%, #27625f, #163c3e 85%);
}

.page {
  display: flex;
  flex-direction: column;
  gap: 0.5rem;
  max-width: 88rem;
  min-height: 100dvh;
  margin-inline: auto;
  padding: 1rem 1.5rem;
  outline: none;
}

.masthead { container-type: inline-size; display: flex; flex-wrap: wrap; align-items: center; gap: 0.5rem }
.masthead h1 { margin: 0 auto 0 0; font-size: clamp(1.15rem, 2.6vw, 2rem); font-weight: 800 }
.masthead .round { display: grid; place-items: center; width: 2.25rem; height: 2.25rem; border-radius: 50%; color: var(--paper); font-size: 1.25rem; cursor: pointer }
.masthead .round:hover { background: #fff2 }
.masthead .round:focus-visible, #board:focus-visible { outline: 2px solid var(--paper); outline-offset: -2px }
.masthead em { color: var(--ginger); font-style: normal }

/* The box and the slip are centered by margins that go by the window alone. The note's length
   changes under the player's hand, so it mustn't move either of them. --room is the height that's
   left under the masthead. */
main {
  --room: calc(100dvh - 7.5rem);
  display: grid;
  flex: 1;
  grid-template-columns: minmax(0, max(20rem, 100dvh - 6rem)) clamp(23rem, 45vw, 36rem);
  gap: 1.5rem;
  place-content: start center;
  align-items: start;
}

/* Most boxes are set too quickly to notice, so the signs of waiting come after a moment. */
main[inert] > * { opacity: 0.25; transition: opacity 0.3s 0.2s }

.loading {
  position: fixed;
  inset: 45% 0 auto;
  font-size: 1.5rem;
  font-weight: 700;
  text-align: center;
  animation: appear 0.3s 0.2s backwards;
}

@keyframes appear { from { opacity: 0 } }

#board {
  display: block;
  width: 100%;
  aspect-ratio: 1;
  margin-top: max(0rem, (var(--room) - 100%) / 2);
  cursor: pointer;
  touch-action: none;
  user-select: none;
  -webkit-tap-highlight-color: transparent;
}

.slip {
  position: relative;
  container: wide / inline-size;
  display: flex;
  flex-direction: column;
  gap: 0.75rem;
  margin-top: max(0.75rem, (var(--room) - 36rem) / 2);
  padding: 1.25rem 1rem 1rem;
  border-radius: 4px;
  color: var(--ink);
  background: var(--paper);
  box-shadow: 0 10px 30px #0005;
}

/* A strip of tape holds the slip down. */
.slip::before {
  content: "";
  position: absolute;
  inset: -0.8rem 38% auto;
  height: 1.6rem;
  background: #e6c283cc;
  rotate: -2deg;
}

.messages { color: var(--ink) }

/* Nothing is as narrow as 16rem except with large text on a small phone. The look's margins then
   leave a dialog too little room, and a long label takes two lines of its button. */
@media (width <= 16rem) {
  dialog { width: calc(100% - 0.5rem); max-width: none; padding: 0.5rem }
}

@container (width <= 16rem) {
  :where(.note, .share) button { max-width: 100%; line-height: 1.1; text-align: start; white-space: normal }
}

/* The rest is for smaller windows. CSS can't name a media query, so each kind of window is told
   apart here, and gives its name to the slip or the masthead. A view's own sheet then asks for it,
   as in `@container phone (width > 0)`, where the width is only there because a query needs a test.

     The slip is       wide or narrow, and may be phone as well.
     The masthead is   compact in a small window, and sideways too on a phone that's on its side.

   44rem is about what the box and the slip need to stand side by side, at 20rem and 23rem.
   33rem parts phones that are upright from tablets and from phones on their side.
   37rem is about the height of the full-size slip. */

/* A narrow window has the slip under the box, which leaves it 26rem of the window's height. */
@media (width <= 44rem), (orientation: portrait) {
  .page { padding: 0.25rem 0.5rem 0.5rem }
  .masthead { gap: 0.25rem }
  main { grid-template-columns: minmax(0, 36rem); gap: 0.5rem }
  #board { max-width: max(16rem, 100dvh - 26rem); margin: 0 auto }
  .slip { container-name: narrow; gap: 0.5rem; margin: 0; padding: 0.5rem 0.375rem }
  .slip::before { display: none }
}

@media (width <= 44rem) {
  .masthead { container-name: compact }
}

/* An upright tablet has the tall table, and the box leaves room for that and a trial. */
@media (orientation: portrait) and (width > 33rem) {
  #board { max-width: max(16rem, 100dvh - 31rem) }
}

/* A phone, either way up, has to show the box, the table and the note at once. */
@media (width <= 33rem), (orientation: landscape) and ((height <= 37rem) or (width <= 44rem)) {
  .page { gap: 0; padding-top: 0.125rem }
  .masthead { row-gap: 0.125rem }
  .masthead .round { height: 1.875rem }
  main { gap: 0 }
  .slip { container-name: phone narrow; gap: 0.125rem; padding-block: 0.125rem 0 }
  :where(.toolbar, .note, .share) button { height: 2rem; min-height: 0 }

  @media (width > 44rem) {
    .slip { container-name: phone wide }
  }

  /* On its side it needs all of its height for the slip, so the masthead goes over the box alone. */
  @media (orientation: landscape) and (width >= 33rem) {
    .page {
      --masthead: 7.25rem;
      display: grid;
      grid-template: auto 1fr / minmax(0, max(26rem, 100dvh - 5rem)) clamp(20rem, 58vw, 25rem);
      gap: 0 0.5rem;
      justify-content: center;
      padding: 0.125rem 0.5rem;
    }

    .masthead { container-name: compact sideways; column-gap: 0 }
    .masthead h1 { flex: 1; font-size: 0.9rem; line-height: 1 }
    .masthead .round { width: 2rem }
    main { display: contents }
    #board { grid-area: 2 / 1; max-width: calc(100dvh - var(--masthead)); margin: 0 auto }
    .slip { grid-area: 1 / 2 / -1; align-self: start; margin: 0; padding-inline: 0.375rem }
    .slip::before { display: none }

    /* From 52rem, the masthead is about as wide as the slip. picker.css then puts the sizes and the
       number on one row, so the masthead is lower. */
    @media (width >= 52rem) {
      .page { --masthead: 4.75rem }
    }
  }
}
