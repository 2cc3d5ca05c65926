.paste { width: min(44rem, 100vw - 1.5rem); max-width: none }
form { max-width: none; margin-top: 12px }

textarea { width: 100%; height: 14rem; max-height: none; field-sizing: fixed; font-family: ui-monospace, monospace; white-space: pre; tab-size: 18 }

fieldset:not(.question) { display: grid; grid-template-columns: repeat(auto-fit, minmax(9.5rem, 1fr)); gap: 8px 12px }
fieldset:not(.question) :is(input, select) { width: 100% }
.question { display: flex; flex-flow: row wrap; align-items: center; gap: 4px 20px }

.findings { display: grid; align-content: start; gap: 2px; min-height: 4.2rem; padding: 10px 12px; border-radius: var(--radius); background: var(--secondary); overflow-wrap: anywhere }
