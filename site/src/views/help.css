.help { width: min(40rem, 100% - 1rem); color: var(--ink); background: var(--paper) }
.help header { display: flex; align-items: center; justify-content: space-between }
.help li + li { margin-top: 0.3rem }
.help :global(.shortcuts) { display: block; columns: 12rem; column-gap: 2rem }
.help :global(.shortcuts > *) { break-inside: avoid }
