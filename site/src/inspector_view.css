.inspector { display: grid; flex: none; gap: 10px; padding: 12px 16px; border-top: 1px solid var(--border); outline: none; background: var(--card) }

header { display: flex; align-items: start; justify-content: space-between; gap: 8px; overflow-wrap: anywhere }
h3 { color: var(--picked); font-size: 1.1em }
.actions { display: flex; flex-wrap: wrap; gap: 6px }
.prompt { color: var(--picked); font-weight: 600 }

/* On a phone the outline is far below the diagram, so this follows the person up the page. */
@media (max-width: 860px) {
  .inspector:not(.idle) { position: fixed; z-index: 5; inset: auto 0 0; box-shadow: 0 -4px 16px rgb(0 0 0 / 0.15) }
}
