/* The eight buttons are fitted to one row. Wrapping is the last resort, since a second row takes
   height from the note. */
.toolbar { display: flex; flex-wrap: wrap; align-items: center; gap: 0.25rem }
.segmented { flex-wrap: wrap; max-width: 100%; margin-inline-end: auto }
.segmented button { gap: 0.2rem; padding-inline: 0.4rem; font-size: 0.8rem }

/* The widest slip is 34rem inside. Only there do the tools have room for the look's own size of
   words, and only with a mouse, since the look enlarges words and buttons for a finger. */
@container (width > 33.9rem) {
  @media not all and (pointer: coarse) {
    .segmented button { gap: revert-layer; padding-inline: 0.5rem; font-size: revert-layer }
  }
}

/* On any narrower slip, Hint loses its name and the last four buttons close up. */
@container (width <= 33.9rem) {
  .toolbar { gap: 0 }
  .toolbar > button { width: 2.1rem; min-width: 0; padding: 0 }
  .toolbar > button span { display: none }
}

/* That row is some 27rem long, so now the tools lose their icons. With large text, their words stop
   growing at what the slip can hold. */
@container (width <= 28rem) {
  .segmented :global(svg) { display: none }
  .segmented button { padding-inline: 0.4em; font-size: min(0.75rem, 5.6cqi) }
  .toolbar > button { width: 2rem }
}

@container phone (width > 0) {
  .segmented button { height: 1.75rem }
}
