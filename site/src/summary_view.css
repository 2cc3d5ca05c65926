.top { display: flex; flex-wrap: wrap; align-items: start; gap: 12px 32px }

.verdict { flex: 1 1 22rem; display: grid; gap: 4px; overflow-wrap: anywhere }
.verdict h2 { font-size: 1.6em; letter-spacing: -0.015em }
.verdict em { color: var(--first); font-style: normal }
.verdict p { color: var(--muted-foreground) }
.verdict b { color: var(--foreground); font-weight: 500; white-space: nowrap }
.refusal h2 { display: flex; align-items: center; gap: 8px }
.refusal:has(ul) h2 { color: var(--first) }
.refusal ul { margin: 4px 0; padding-inline-start: 1.2em }

.conditions { display: grid; grid-template-columns: 5.5em 7em minmax(0, 12.5em); gap: 8px }
.conditions label { gap: 4px; white-space: nowrap }
.conditions p { grid-column: 1 / -1; font-size: 0.92em }
.conditions :is(input, select) { width: 100%; min-width: 0 }

.figures {
  display: grid;
  grid-template-columns: repeat(auto-fit, minmax(10.5em, 1fr));
  gap: 12px;
  margin: 0;
  padding-top: 12px;
  border-top: 1px solid var(--border);
}

.figures :is(dt, dd) { margin: 0; color: var(--muted-foreground); font-size: 0.92em; overflow-wrap: anywhere }
.figures dt + dd { color: var(--foreground); font-size: 1.4em; font-weight: 600 }
