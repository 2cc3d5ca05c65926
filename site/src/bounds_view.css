.bounds { display: grid; flex: none; grid-template-columns: repeat(2, minmax(0, 1fr)); align-items: end; gap: 6px 8px; padding: 4px 16px 8px }
label { grid-row: 1; gap: 4px; font-size: 0.92em }
input { width: 100%; min-width: 0 }
p { grid-column: 1 / -1; font-size: 0.92em }
