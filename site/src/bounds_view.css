.bounds { display: grid; flex: none; grid-template-columns: repeat(2, minmax(0, 1fr)); gap: 4px 8px; padding: 4px 16px 0 }
label { grid-row: 1; align-self: end; gap: 4px; font-size: 0.92em }
input { width: 100%; min-width: 0 }

.note { display: grid; font-size: 0.8em; line-height: 1.3 }
.note p { grid-area: 1 / 1 }
.unseen { visibility: hidden }
