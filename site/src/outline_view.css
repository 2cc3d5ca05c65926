header { display: flex; flex-wrap: wrap; align-items: center; justify-content: end; gap: 6px; padding: 12px 16px 4px }
h2 { flex: 1; font-size: 1.05em }

.rows {
  flex: 1;
  min-height: 6rem;
  overflow: auto;
  padding: 0 8px 8px;
  scrollbar-gutter: stable;
  --selected: color-mix(in srgb, var(--picked) 16%, var(--card));
}

.line { display: flex; flex: 1; width: 100%; min-width: 0 }
.heads { display: flex; flex: none; justify-content: end; padding: 4px 16px; overflow: hidden; scrollbar-gutter: stable; color: var(--muted-foreground); font-size: 0.86em }
.heads:not(:has(+ .rows .measures.in-sight)) .measures,
.heads:not(:has(+ .rows .current .in-sight)) .current { visibility: hidden }

/* A serial number matters most, so the measurements wrap out of sight when it needs their room. */
.cell { display: flex; flex: 1; flex-wrap: wrap; height: 1lh; overflow: hidden }
.label { flex: 1 1 auto; min-width: 0; overflow: hidden; text-overflow: ellipsis; white-space: nowrap }
.measures { display: grid; grid-template-columns: minmax(3.2rem, auto) minmax(2.8rem, auto); gap: 4px; text-align: end }
.current { flex: none; min-width: 3.9rem; padding-inline-start: 4px; text-align: end }

.measures, small { color: var(--muted-foreground) }
.first .label { color: var(--first); font-weight: 600 }
