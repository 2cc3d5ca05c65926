.sheet { max-width: 56rem }
.sheet h2 { font-size: 1.4em }
.code { font-family: ui-monospace, monospace }
.box { display: inline-block; width: 1em; height: 1em; border: 1.5px solid var(--wire); border-radius: 3px; vertical-align: middle }
.rejects { overflow-wrap: anywhere }
.rejects h3 { font-size: 1em; break-after: avoid }
.rejects ul { margin: 4px 0 0; padding-inline-start: 1.2em }

@media print {
  .sheet { display: block; max-width: none; padding: 0; border: 0 }
  .sheet > :is(p, section) { margin-block: 8px }
  .sheet :global(td) { height: auto; padding-block: 4px }
  .sheet :global(th) { width: auto }

  /* The arrow for sorting takes room beside a heading, even when it doesn't show. */
  .sheet :global(th svg) { display: none }
  .buttons { display: none }
}
