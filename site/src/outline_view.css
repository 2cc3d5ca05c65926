header { display: flex; align-items: center; gap: 6px; padding: 12px 16px 4px }
h2 { flex: 1; font-size: 1.05em }

.rows { flex: 1; min-height: 6rem; overflow: auto; padding: 0 8px 8px; scrollbar-gutter: stable }

.line, .heads { display: grid; flex: 1; grid-template-columns: minmax(0, 1fr) 3.6rem 2.9rem 3.9rem; width: 100%; min-width: 0; text-align: end }
.heads { flex: none; padding: 4px 16px; overflow: hidden; scrollbar-gutter: stable; color: var(--muted-foreground); font-size: 0.86em }
.heads :first-child { grid-column: 2 }

.label { overflow: hidden; text-align: start; text-overflow: ellipsis; white-space: nowrap }
.whole { grid-column: 1 / 4 }
.measure, small { color: var(--muted-foreground) }
.first .label { color: var(--first); font-weight: 600 }
