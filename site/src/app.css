.app { min-height: 100dvh; background: var(--sidebar) }

.toolbar {
  display: flex;
  flex-wrap: wrap;
  align-items: center;
  gap: 8px 10px;
  min-height: 56px;
  padding: 8px 16px;
  border-bottom: 1px solid var(--border);
  background: var(--card);
}

h1 { font-size: 1.15em }
.tools { display: flex; flex-wrap: wrap; gap: 6px; margin-inline-start: auto }

main { display: grid; grid-template-columns: minmax(0, 1fr); align-content: start; gap: 14px; padding: 14px 16px 32px }
