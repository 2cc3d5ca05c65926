@import "stet/look";

@palette { color: #0b7a75; gray: cool }

/* Each color means one thing, in the outline, the diagram and the charts alike. */
:root {
  --font-size: 14px;
  --radius: 8px;
  --background: var(--card);
  --charge: light-dark(#8fd6c8, #1d6b61);
  --stranded: light-dark(#f2b43d, #b9811a);
  --first: light-dark(#cf3222, #ff8272);
  --picked: light-dark(#2458d6, #85abff);
  --wire: light-dark(#7d8896, #6f7b8a);
}

body { font-variant-numeric: tabular-nums }
h1, h2, h3, p { margin: 0 }

.panel {
  display: grid;
  grid-template-columns: minmax(0, 1fr);
  align-content: start;
  gap: 12px;
  padding: 16px;
  border: 1px solid var(--border);
  border-radius: 12px;
  background: var(--card);
}

.panel > header { display: flex; flex-wrap: wrap; align-items: center; justify-content: space-between; gap: 8px 16px }
.panel h2 { font-size: 1.05em }

/* A notice may name hundreds of cells, and its buttons have to stay in sight. */
.toast > :not(button) { max-height: 8lh; overflow-y: auto }
