.swaps { min-height: 14rem; outline: none }
.promise b { color: var(--primary-text) }

.none { display: grid; justify-items: center; gap: 4px; padding: 32px 16px; text-align: center }
.none :global(svg) { width: 28px; height: 28px; color: var(--primary-text) }

ol { display: grid; grid-template-columns: auto auto auto auto auto; gap: 0 10px; margin: 0 -8px; padding: 0; counter-reset: swap }

li { position: relative; display: grid; grid-column: 1 / -1; grid-template-columns: subgrid; align-items: center; margin: 0; padding: 6px 8px; border-top: 1px solid var(--border); overflow-wrap: anywhere }
li::before { counter-increment: swap; content: counter(swap); color: var(--muted-foreground) }
li:hover { background: var(--secondary) }
li small, li :global(svg) { color: var(--muted-foreground) }
li small { display: inline-block }

.gain { text-align: end; white-space: nowrap }
span.gain { font-weight: 600 }
span.gain:not(.warning) { color: var(--primary-text) }
