@import "stet/look";

@palette { color: #1f6f68; gray: warm }

:root {
  --font-sans: ui-rounded, system-ui, sans-serif;
  --font-heading: var(--font-sans);
  --rug: #1c4b4b;
  --paper: #fffaf0;
  --ink: #2e2622;
  --faint-ink: #74675b;
  --rule: #e4d8c2;
  --ginger: #ffb35c;
  color-scheme: light;
  background: var(--rug);
}

/* The box stands on a woven rug. */
body {
  min-height: 100dvh;
  color: var(--paper);
  background:
    repeating-linear-gradient(45deg, #fff1 0 1px, transparent 1px 9px),
    repeating-linear-gradient(-45deg, #0002 0 1px, transparent 1px 9px),
    radial-gradient(circle at 35% 50%, #27625f, #163c3e 85%);
}

.page {
  display: flex;
  flex-direction: column;
  gap: 0.5rem;
  max-width: 88rem;
  min-height: 100dvh;
  margin-inline: auto;
  padding: 1rem 1.5rem;
  outline: none;
}

.masthead { display: flex; flex-wrap: wrap; align-items: center; gap: 0.5rem }
.masthead h1 { margin: 0 auto 0 0; font-size: clamp(1.15rem, 2.6vw, 2rem); font-weight: 800 }
.masthead .round { display: grid; place-items: center; width: 2.25rem; height: 2.25rem; border-radius: 50%; color: var(--paper); font-size: 1.25rem; cursor: pointer }
.masthead .round:hover { background: #fff2 }
.masthead .round:focus-visible, #board:focus-visible { outline: 2px solid var(--paper); outline-offset: -2px }
.masthead em { color: var(--ginger); font-style: normal }

/* The box and the slip are centered by margins that go by the window alone. The note's length
   changes under the player's hand, so it mustn't move either of them. */
main {
  --room: calc(100dvh - 7.5rem);
  display: grid;
  flex: 1;
  grid-template-columns: minmax(0, max(20rem, 100dvh - 6rem)) clamp(23rem, 45vw, 36rem);
  gap: 1.5rem;
  place-content: start center;
  align-items: start;
}

/* Most boxes are set too quickly to notice, so the signs of waiting come after a moment. */
main[inert] > * { opacity: 0.25; transition: opacity 0.3s 0.2s }

.loading {
  position: fixed;
  inset: 45% 0 auto;
  font-size: 1.5rem;
  font-weight: 700;
  text-align: center;
  animation: appear 0.3s 0.2s backwards;
}

@keyframes appear { from { opacity: 0 } }

#board {
  display: block;
  width: 100%;
  aspect-ratio: 1;
  margin-top: max(0rem, (var(--room) - 100%) / 2);
  cursor: pointer;
  touch-action: none;
  user-select: none;
  -webkit-tap-highlight-color: transparent;
}

.slip {
  position: relative;
  container-type: inline-size;
  display: flex;
  flex-direction: column;
  gap: 0.75rem;
  margin-top: max(0.75rem, (var(--room) - 36rem) / 2);
  padding: 1.25rem 1rem 1rem;
  border-radius: 4px;
  color: var(--ink);
  background: var(--paper);
  box-shadow: 0 10px 30px #0005;
}

/* A strip of tape holds the slip down. */
.slip::before {
  content: "";
  position: absolute;
  inset: -0.8rem 38% auto;
  height: 1.6rem;
  background: #e6c283cc;
  rotate: -2deg;
}

/* Wrapping is the last resort, since a second row takes height from the note. */
.toolbar { display: flex; flex-wrap: wrap; align-items: center; gap: 0.25rem }
.toolbar .segmented { flex-wrap: wrap; max-width: 100%; margin-inline-end: auto }
.toolbar .segmented button { padding-inline: 0.5rem }

/* The look enlarges words and buttons for a finger, and even the widest slip can't hold them all. */
@media (pointer: coarse) {
  .toolbar .segmented button { gap: 0.2rem; padding-inline: 0.4rem; font-size: 0.8rem }
}

.note > * { margin: 0 }
.note:focus { outline: none }
.note { display: grid; align-content: start; gap: 0.5rem; min-height: min(9rem, 18dvh); padding-top: 0.75rem; border-top: 2px dashed var(--rule) }

/* There's room for two lines, so that a trial's buttons stay put as its words change. */
.note .finding { min-height: 2lh }
.note .dead-end { color: #b3261c }
.note .link-news { font-weight: 700 }

/* A note that needs reading comes up into view, over the table if need be, but never over the box. */
.note.urgent { position: sticky; bottom: 0; z-index: 1; background: var(--paper) }

/* What's said goes beside the button, or under it if not even a word fits there. */
.share { display: flex; flex-wrap: wrap; align-items: center; column-gap: 0.5rem }
.share button { flex: none; padding-inline: 0.5rem }
.share small { flex: 1; color: var(--ink); font-weight: 700; line-height: 1.2 }

.by-hand { width: min(30rem, 100% - 1rem); color: var(--ink); background: var(--paper) }
.by-hand textarea { min-height: 0; max-height: 20dvh; word-break: break-all; resize: none }

.messages { color: var(--ink) }

.help { width: min(40rem, 100% - 1rem); color: var(--ink); background: var(--paper) }
.help header { display: flex; align-items: center; justify-content: space-between }
.help .shortcuts { display: block; columns: 12rem; column-gap: 2rem }
.help .shortcuts > * { break-inside: avoid }
.help li + li { margin-top: 0.3rem }

/* With large text on a small phone, the look's margins leave a dialog too little room. */
@media (max-width: 16rem) {
  dialog { width: calc(100% - 0.5rem); max-width: none; padding: 0.5rem }
}

@container (max-width: 33.9rem) {
  .toolbar { gap: 0 }
  .toolbar .segmented button { gap: 0.2rem; padding-inline: 0.4rem; font-size: 0.8rem }
  .toolbar > button { width: 2.1rem; min-width: 0; padding: 0 }
  .toolbar > button span { display: none }
}

@container (max-width: 28rem) {
  .toolbar .segmented svg { display: none }
  .toolbar .segmented button { padding-inline: 0.4em; font-size: min(0.75rem, 5.6cqi) }
  .toolbar > button { width: 2rem }
}

/* Only large text makes the slip this narrow. A long label then takes two lines of its button. */
@container (max-width: 16rem) {
  .note button, .share button { max-width: 100%; line-height: 1.1; text-align: start; white-space: normal }
}

@media (max-width: 44rem), (orientation: portrait) {
  .page { padding: 0.25rem 0.5rem 0.5rem }
  .masthead { gap: 0.25rem }
  main { grid-template-columns: minmax(0, 36rem); gap: 0.5rem }
  #board { max-width: max(16rem, 100dvh - 26rem); margin: 0 auto }
  .slip { gap: 0.5rem; margin: 0; padding: 0.5rem 0.375rem }
  .slip::before { display: none }
  .note { min-height: 4rem; padding: 0.5rem 0.25rem; font-size: 0.85rem; background: var(--paper) }

  /* Under the box the note is below the fold, so a newcomer's comes up into view too. */
  .note:is(.urgent, .welcome) { position: sticky; bottom: 0; z-index: 1; border-top: 2px solid var(--ink) }
}

/* An upright tablet has the tall table, and the box leaves room for that and a trial. */
@media (orientation: portrait) and (width > 33rem) {
  #board { max-width: max(16rem, 100dvh - 31rem) }
}

/* A phone has to show the box, the table and the note at once. */
@media (max-width: 33rem), (orientation: landscape) and (min-width: 33rem) and ((max-height: 37rem) or (max-width: 44rem)) {
  .page { gap: 0; padding-top: 0.125rem }
  .masthead { row-gap: 0.125rem }
  .masthead .round { height: 1.875rem }
  main { gap: 0 }
  .slip { gap: 0.125rem; padding-block: 0.125rem 0 }
  .note { gap: 0.25rem; padding-block: 0.25rem; font-size: 0.78rem; line-height: 1.25 }
  .note .row { gap: 0.25rem }
  .toolbar button, .note button, .share button { height: 2rem; min-height: 0 }
  .toolbar .segmented button { height: 1.75rem }
  .note button { padding-inline: 0.6rem; font-size: 0.8rem }
  .share { column-gap: 0.25rem }
  .share button, .share small { font-size: 0.75rem }
}

/* On its side it needs all of its height for the slip, so the masthead goes over the box alone.
   picker.css and contacts.css ask for the same windows. */
@media (orientation: landscape) and (min-width: 33rem) and ((max-height: 37rem) or (max-width: 44rem)) {
  .page {
    --masthead: 7.25rem;
    display: grid;
    grid-template: auto 1fr / minmax(0, max(26rem, 100dvh - 5rem)) clamp(20rem, 58vw, 25rem);
    gap: 0 0.5rem;
    justify-content: center;
    padding: 0.125rem 0.5rem;
  }

  .masthead { column-gap: 0 }
  .masthead h1 { flex: 1; font-size: 0.9rem; line-height: 1 }
  .masthead .round { width: 2rem }
  main { display: contents }
  #board { grid-area: 2 / 1; max-width: calc(100dvh - var(--masthead)); margin: 0 auto }
  .slip { grid-area: 1 / 2 / -1; align-self: start; margin: 0; padding-inline: 0.375rem }
  .slip::before { display: none }
  .note { min-height: 4rem; padding-inline: 0.25rem }

  @media (min-width: 52rem) {
    .page { --masthead: 4.75rem }
  }
}
