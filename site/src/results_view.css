main { grid-area: main; overflow: auto; padding: 2px 16px 32px }
.tab-row, .unread { margin-bottom: 12px }

.column { display: grid; grid-template-columns: minmax(0, 1fr); gap: 14px; margin: 0; padding: 0 }
.details { display: grid; grid-template-columns: repeat(auto-fit, minmax(min(26rem, 100%), 1fr)); gap: 14px }
.advice { grid-template-rows: 1fr auto }

.model { gap: 6px }
.model p { color: var(--muted-foreground); font-size: 0.92em }

@media (max-width: 860px) {
  main { overflow: visible; padding: 2px 10px 14px }
}

@media print {
  main { overflow: visible; padding: 0 }
  .tab-row { display: none }
  .column { display: block }
}
