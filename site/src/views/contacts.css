.contacts { width: 100%; table-layout: fixed; border-collapse: separate; border-spacing: 2px }
.contacts :is(th, td) { padding: 0; border: 0; border-radius: 6px; text-align: center; vertical-align: middle }
.contacts :global(.portrait) { display: block; flex: none; width: 2.1rem; max-width: 100%; aspect-ratio: 1 }

thead th { color: var(--ink); font-size: 0.7rem; font-weight: 600; text-transform: capitalize }
thead th :global(.portrait) { margin-inline: auto }
.corner { width: 6.3rem; color: var(--faint-ink); font-size: 0.7rem; font-weight: 600 }

/* Each side's heading is a little box with that side picked out. */
.cardboard i { display: block; width: 1.4rem; height: 1.4rem; margin: 0.35rem auto; border: 2px solid #d9b784; background: #efd9b4 }
.cardboard .box-top { border-top: 5px solid #7a4e1e }
.cardboard .box-right { border-right: 5px solid #7a4e1e }
.cardboard .box-bottom { border-bottom: 5px solid #7a4e1e }
.cardboard .box-left { border-left: 5px solid #7a4e1e }

th button {
  display: flex;
  align-items: center;
  justify-content: start;
  gap: 0.3rem;
  width: 100%;
  height: 3.1rem;
  padding: 0 0.3rem;
  border-radius: 6px;
  color: var(--ink);
  font-size: 0.9rem;
  font-weight: 700;
  cursor: pointer;
}

th button:hover { background: #f3e9d6 }
th button[aria-pressed="true"] { color: white; background: var(--primary) }

.itself { background: repeating-linear-gradient(-45deg, var(--rule) 0 1px, transparent 1px 6px) }
.entry { background: #f3ead8; line-height: 1.1; cursor: help; user-select: none }
.entry b { display: block; font-size: 1.2rem; font-weight: 800 }
.entry .made { font-size: 0.75em; font-weight: 500 }
.entry small { display: block; color: inherit; font-size: 0.66rem; white-space: nowrap }
.chosen { border-radius: 6px; outline: 2px solid var(--primary) }
.entry.lit { position: relative; outline: 2px solid var(--ink) }
.entry:focus-visible { outline: 3px solid var(--primary) }

.unknown { color: var(--faint-ink); background: none; outline: 1px dashed var(--rule); outline-offset: -1px }
.unknown b { font-weight: 400 }
.owing { background: linear-gradient(to top, #ffc55e var(--filled), #ffebbd var(--filled)) }
.met { color: #1c5a34; background: #cfeccb }
.over { color: white; background: #c9372c }

/* Under 31rem, a name beside each portrait would leave the nine columns too narrow for their words,
   so the name goes underneath and everything is smaller. */
@container (width <= 31rem) {
  .contacts { margin: 0; border-spacing: 1px }
  .contacts :global(.portrait) { width: 1.7rem }
  .corner { width: 2.4rem; font-size: 0.55rem }
  thead th { font-size: 2.25cqi }
  .cardboard i { margin-block: 0.15rem }
  th button { flex-direction: column; justify-content: center; gap: 0; height: 2.5rem; padding: 0; font-size: 0.58rem; line-height: 1 }
  .entry b { font-size: 1rem }
  .entry small { font-size: 2.25cqi }
}

/* On a phone that's on its side, or upright and not very tall, the table gives up some height to
   the note. Over 52rem, there's height to spare. */
@container phone (width > 0) {
  @media (height <= 52rem) {
    .contacts :global(.portrait) { width: 1.2rem }
    .cardboard i { width: 1.1rem; height: 1.1rem; margin-block: 0.05rem }
    thead th, .corner { line-height: 1.2 }
    th button { height: 1.85rem; min-height: 0 }
  }
}
