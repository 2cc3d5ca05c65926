.player { display: flex; flex: 1 1 20rem; flex-wrap: wrap; align-items: center; gap: 4px 12px }
.player button { flex: none; width: 5.8em }
.player input { flex: 1; width: 8em }
.clock { flex: none; min-width: 11em; font-weight: 600 }

.legend { display: flex; flex-wrap: wrap; gap: 4px 14px; margin: 0; padding: 0; color: var(--muted-foreground); font-size: 0.9em; list-style: none }
.legend li { display: flex; align-items: center; gap: 6px; min-width: 5em; margin: 0 }
.legend i { width: 14px; height: 10px; border-radius: 2px }
.legend .load { height: 4px; background: var(--foreground) }
.legend .charge { background: var(--charge) }
.legend .stranded { background: var(--stranded) }
.legend .first { border: 2px solid var(--first) }

.circuit { max-height: max(70vh, 46rem); overflow: auto; --line: linear-gradient(var(--wire), var(--wire)) }

/* A group hides its parent's wire, and draws only the two leads at its sides. */
.group {
  position: relative;
  display: flex;
  flex: 1;
  min-width: min-content;
  padding: 24px 6px;
  border-radius: 10px;
  background: var(--line) left center / 6px 2px no-repeat, var(--line) right center / 6px 2px no-repeat, var(--secondary);
}

.group.parallel { flex-direction: column }
.group.series { align-items: center }
.group .group .group { background-color: var(--card) }
.group .group .group .group { background-color: var(--secondary) }
.group.faulty { box-shadow: inset 0 0 0 2px var(--first) }
.group.picked { box-shadow: inset 0 0 0 2px var(--picked) }

/* The whole pack needs no box, and a long one runs on over several rows. */
.circuit > .group { padding: 26px 6px 6px; background: none }
.circuit > .group.series { flex-wrap: wrap; row-gap: 8px }

.circuit > .series > .branch { min-width: min-content; max-width: 14em }

.name { position: absolute; top: 3px; left: 10px; color: var(--muted-foreground); font-size: 0.86em; white-space: pre }
.name b { color: var(--foreground) }
.nothing { min-width: 8em; margin: auto; color: var(--muted-foreground); text-align: center }

.branch { position: relative; display: flex; justify-content: center; padding: 3px 6px; background: var(--line) center / 100% 2px no-repeat }
.series > .branch { flex: 1; padding: 0 4px }

/* The bus bars run from the middle of the first branch to the middle of the last. */
.parallel > .branch::before { content: ""; position: absolute; inset: 0; border-inline: 2px solid var(--wire); pointer-events: none }
.parallel > .branch:first-of-type::before { top: calc(50% - 1px) }
.parallel > .branch:last-of-type::before { bottom: calc(50% - 1px) }

.battery {
  position: relative;
  display: grid;
  flex: 1;
  grid-template-columns: minmax(max-content, 1fr) auto;
  align-items: center;
  gap: 0 6px;
  min-width: min-content;
  max-width: 15em;
  margin-right: 3px;
  padding: 4px 7px;
  border: 1.5px solid var(--edge);
  border-radius: 6px;
  background: var(--card);
  font-size: 0.88em;
  line-height: 1.35;
  white-space: nowrap;
  isolation: isolate;
  --edge: var(--wire);
}

.battery::after { content: ""; position: absolute; top: 30%; bottom: 30%; left: 100%; width: 5px; border-radius: 0 2px 2px 0; background: var(--edge) }
.battery:hover { --edge: var(--foreground) }
.battery.first { --edge: var(--first); box-shadow: 0 0 0 1px var(--first) }
.battery.first b { color: var(--first) }
.battery.picked { --edge: var(--picked); box-shadow: 0 0 0 2px var(--picked) }
.battery.proposed { outline: 3px dashed var(--primary-text); outline-offset: 1px; z-index: 1 }
.battery b { font-weight: 600; text-align: start }

.fill, .reserve { position: absolute; z-index: -1; inset: 0 auto 0 0; border-radius: 4px 0 0 4px }
.fill { background: var(--charge) }
.ended .fill { background: var(--stranded) }
.reserve { background: var(--accent) }

.level, .rating { min-width: 3.4em; text-align: end }
.rating { line-height: 2.7 }
.amps { text-align: end }
.meter { min-width: 3.4em; height: 4px; border-radius: 2px; background: color-mix(in srgb, var(--foreground) 12%, transparent) }
.meter span { display: block; height: 100%; border-radius: 2px; background: var(--foreground) }
