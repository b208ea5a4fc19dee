/* What's said goes beside the button, or under it if not even a word fits there. */
.share { display: flex; flex-wrap: wrap; align-items: center; column-gap: 0.5rem }
.share button { flex: none; padding-inline: 0.5rem }
.share small { flex: 1; color: var(--ink); font-weight: 700; line-height: 1.2 }

@container phone (width > 0) {
  .share { column-gap: 0.25rem }
  .share button, .share small { font-size: 0.75rem }
}

.by-hand { width: min(30rem, 100% - 1rem); color: var(--ink); background: var(--paper) }
.by-hand textarea { min-height: 0; max-height: 20dvh; word-break: break-all; resize: none }
