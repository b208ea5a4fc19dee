.note { display: grid; align-content: start; gap: 0.5rem; min-height: min(9rem, 18dvh); padding-top: 0.75rem; border-top: 2px dashed var(--rule) }
.note > * { margin: 0 }
.note:focus { outline: none }

/* There's room for two lines, so that a trial's buttons stay put as its words change. */
.finding { min-height: 2lh }
.dead-end { color: #b3261c }
.link-news { font-weight: 700 }

/* A note that needs reading comes up into view, over the table if need be, but never over the box.
   scrolling.stet does the rest. */
.note:is(.urgent, .welcome) { position: sticky; bottom: 0; z-index: 1; background: var(--paper) }

/* A newcomer's instructions only come up in a narrow window, where they'd be below the fold. */
@container wide (width > 0) {
  .note:not(.urgent) { position: static; z-index: auto; background: none }
}

@container narrow (width > 0) {
  .note { min-height: 4rem; padding: 0.5rem 0.25rem; font-size: 0.85rem; background: var(--paper) }
  .note:is(.urgent, .welcome) { border-top: 2px solid var(--ink) }
}

@container phone (width > 0) {
  .note { gap: 0.25rem; min-height: 4rem; padding: 0.25rem; font-size: 0.78rem; line-height: 1.25 }
  .row { gap: 0.25rem }
  .row :global(button) { padding-inline: 0.6rem; font-size: 0.8rem }
}
