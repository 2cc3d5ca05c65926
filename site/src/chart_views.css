.panel { grid-template-rows: auto 1fr }
h2 small { color: var(--muted-foreground); font-weight: 400 }

.keys { display: flex; gap: 14px; font-size: 0.9em; font-weight: 600 }
.keys span::before { content: ""; display: inline-block; width: 14px; margin-inline-end: 5px; border-top: 2.5px solid; vertical-align: middle }
.first { color: var(--first) }
.picked { color: var(--picked) }

.plot { position: relative; min-height: 9.5rem; margin: 6px 12px 20px 36px; color: var(--muted-foreground); font-size: 0.82em }
.plot > svg, .bars { position: absolute; inset: 0; width: 100%; height: 100%; overflow: visible; cursor: pointer }

.rule { position: absolute; inset-inline: 0; border-top: 1px solid var(--border) }
.rule span { position: absolute; right: calc(100% + 6px); translate: 0 -50% }
.along { position: absolute; top: calc(100% + 5px); left: 50%; translate: -50% 0; white-space: nowrap }
.now { position: absolute; inset-block: 0; border-left: 1.5px solid var(--foreground); pointer-events: none }

path { fill: none; stroke: currentColor; stroke-width: 2.5; stroke-linejoin: round; vector-effect: non-scaling-stroke }
path.other { stroke: var(--wire); stroke-width: 1; opacity: 0.6 }

.bars { display: flex; gap: 1.6% }
.cluster { position: relative; display: flex; flex-basis: 0; gap: 2px; min-width: 0 }
.bars.dense, .dense .cluster { gap: 0 }

.bar { display: flex; flex: 1; align-items: end; min-width: 0 }
.bar:hover { background: color-mix(in srgb, var(--foreground) 6%, transparent) }
.bar span { flex: 1; border-radius: 3px 3px 0 0; background: var(--stranded) }
.bar:is(.first, .picked) span { min-height: 3px; background: currentColor }
