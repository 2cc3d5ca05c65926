form { gap: 10px; margin-top: 16px }

.level { display: grid; grid-template-columns: 2.6em 4.5em 5.2em 8em; align-items: center; gap: 8px }
.level :is(input, select) { width: 100%; min-width: 0 }
.tally { margin-top: 6px; font-weight: 600 }
.method { display: flex; flex-flow: row wrap; align-items: center; gap: 4px 20px }
.method p { flex: 0 0 100% }
