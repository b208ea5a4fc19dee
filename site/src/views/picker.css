.picker, .levels, .stepper { display: flex; align-items: center }
.picker { gap: 0.5rem }
.levels, .stepper { padding: 3px; border-radius: 12px; background: #0d2c2dcc }

button { justify-content: center; min-height: 2.5rem; border-radius: 9px; color: var(--paper); cursor: pointer }
button:hover:enabled { background: #fff2 }
button:disabled { opacity: 0.35; cursor: default }
button:focus-visible { outline: 2px solid var(--paper) }

.levels button { display: grid; gap: 0; padding: 0.15rem 0.8rem; line-height: 1.15; text-align: center; white-space: nowrap }
.levels button[aria-pressed="true"] { color: var(--ink); background: var(--ginger) }
.levels b { font-size: 0.85rem }
.levels small { color: inherit; font-size: 0.7rem }

.stepper button { display: grid; place-items: center; width: 2rem }
.box-number { min-width: 3.8rem; font-size: 0.9rem; font-weight: 700; text-align: center; white-space: nowrap }

/* The title, this and the two round buttons need some 60rem for one row, so this takes a second. */
@media (width <= 60rem) {
  .picker { flex: 1 0 100%; order: 1; gap: 0.25rem }
  .levels, .levels button { flex: auto }
}

@container compact (width > 0) {
  .levels button { min-height: 2.2rem; padding-inline: 0.2rem }
  .levels b, .box-number { min-width: 0; font-size: 0.7rem }
  .levels small { font-size: 0.6rem }
  .stepper button { width: 1.6rem; min-height: 2.2rem }
}

/* Counts of solved boxes widen the sizes, so on an upright phone the number goes under them when
   they can't shrink. */
@media (width < 33rem) {
  .picker { flex-wrap: wrap; justify-content: center }
  .levels { flex-basis: 0 }
}

/* This is narrower than a 375-pixel phone at the usual font size, so the sizes' words may wrap. */
@media (width <= 23rem) {
  .levels { flex-basis: auto }
  .levels button { padding-inline: min(0.2rem, 1vw); white-space: normal }
  .levels b { min-width: auto }
}

/* On a phone that's on its side, this is only as wide as the box. */
@container sideways (width > 0) {
  .picker { flex: 1 0 100%; order: 1; gap: 0.125rem 0.25rem; justify-content: center; min-width: 0 }
  .levels, .levels button { flex: auto; min-width: 0 }
  .levels button { overflow: hidden }

  /* The masthead is too narrow for one row. style.css allows for the second by the same width. */
  @media (width < 52rem) {
    .picker { flex-wrap: wrap }
    .levels { flex-basis: 100% }
  }
}
