.app {
  display: grid;
  grid-template: "top top" auto "side main" minmax(0, 1fr) / auto minmax(0, 1fr);
  height: 100dvh;
  background: var(--sidebar);
}

.toolbar {
  grid-area: top;
  display: flex;
  flex-wrap: wrap;
  align-items: center;
  gap: 8px 10px;
  min-height: 56px;
  padding: 8px 16px;
  border-bottom: 1px solid var(--border);
  background: var(--card);
}

h1 { font-size: 1.15em }
.hint { margin-inline-start: 8px }
.tools { display: flex; flex-wrap: wrap; gap: 6px; margin-inline-start: auto }

aside { position: relative; grid-area: side; display: flex; flex-direction: column; width: var(--width); min-height: 0; border-inline-end: 1px solid var(--border); background: var(--card) }
.divider { position: absolute; inset: 0 -6px 0 auto; width: 7px; cursor: col-resize }
.divider:is(:hover, .dragging) { background: var(--accent) }

@media (max-width: 860px) {
  .app { grid-template: "top" auto "main" auto "side" auto / minmax(0, 1fr); height: auto }
  .divider, .hint { display: none }
  aside { width: auto; max-height: 90dvh; border-inline-end: 0; border-top: 1px solid var(--border) }
}

@media print {
  .app { display: block; height: auto; background: none }
  .toolbar, aside { display: none }
}
