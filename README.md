# Cells in Series and Parallel

A page for building a battery pack from measured cells. It shows how uneven cells share current, which one ends the discharge, and how much charge is stranded in the rest. It proposes swaps that even out the groups, and prints a placement list by serial number.

It runs in the browser with no server, and keeps your work there. It's written in Stet, whose pages are experimental, and has only been tried in Chromium.

    stet run --watch    # serves it at http://127.0.0.1:8080
    stet test           # needs Node 22.15 or later, and Chromium
    stet prove
    stet release        # writes the site to site/dist

## Using it

1. **Paste cells** from a spreadsheet: serial number, capacity, resistance and, if you have it, nominal voltage. Headings may be in English or Korean, and may give units. **Edit the tray** corrects them later.
2. **Arrange** them, as in "4 in parallel, then 6 of those in series". For any other shape, drag rows in the outline, or pick a cell or a group and use its buttons.
3. Set the load and the limit. **Play** the discharge, or read each cell's figures under **Cells**.
4. Make the swaps under **Even it out**, and print or download the **Placement list**.

Undo takes back any change to the tray, the pack, the load, the limit or the curve.

## The rules, and what's proved

**Each physical cell is used at most once.** It's proved that no pack has a serial number twice, or one that isn't in its tray, after any edit or swap, or when it's loaded (`bench.stet`). Moving, nesting, ungrouping and rewiring are proved to keep the very same cells. The list of places is proved to have each of the pack's cells once, with the route that leads to it (`placement.stet`). Writing those places out and sorting them is only tested. So is refusing a paste that repeats a serial number, even in different capitals.

**Branch currents add up to their group's current.** It's proved that at every moment of a run, and at every depth, parallel branches add up to their group's current to the nanoamp, each part in series carries its group's current, and the pack carries the load (`flow.stet`, `discharge.stet`). The last branch is given what's left, so the proof doesn't show that the shares are right. That's tested, by checking that all the branches are at one voltage. The page rounds each figure by itself, so their last digits may not add up.

**Parallel branches with different nominal voltages are refused before any discharge is calculated.** It's proved that a run only exists for a pack with no such branches and no empty group, at any depth, and that every other pack passes the check (`circuit.stet`). Voltages add up in series, and are compared to the millivolt, so 3.6 V beside 3.7 V is refused. A refused pack can still be edited, but has no figures, swaps or placement list.

The rest is only tested:

- The model's numbers, against an exact answer for two cells in parallel, a separate slow model of two strings, and a count of the charge for generated cells. It hasn't been compared with a real pack.
- That a run comes to an end, and takes no cell below its limit.
- That making the proposed swaps gives the runtime that was promised. The search checks each swap with a full run, and doesn't promise the best arrangement.
- Reading pasted text, and all that the page draws. Page tests read back the figures, tables and charts for packs that were worked out by hand.

## What the brief left open

- **The model.** Every cell starts full, and is an open-circuit voltage behind a fixed resistance. One of three rough curves, scaled to each cell's nominal voltage, serves the whole pack (`curve.stet`). The load is a steady current. There's no heat, wiring resistance or relaxation, so it's for comparing arrangements, and not for rating a pack.
- **A cell's limit is a state of charge,** and not a voltage, since cells in parallel would all reach a voltage together. The page warns if the load sags a cell below two thirds of its nominal voltage.
- **Stranded charge** is what the cells still have above the limit, added up over all of them. So in a series pack it can be more than the Ah delivered.
- **Swaps aim for runtime,** and are only between cells of one nominal voltage. Up to 12 are proposed at a time, if together they add 0.2%.
- **A tray holds up to 1,000 cells.** At that size a change takes about a second to draw, and playback is jerky.
- **A paste replaces the tray,** and a cell that's still listed keeps its place. A column headed "Voltage" is taken as the nominal one if none is headed "Nominal", and one headed "OCV" is never read. A decimal comma is refused.

## The code

It's all in site/src, with each file's tests and styles beside it.

| | |
|-|-|
| The pack and its rules | `cell`, `layout`, `bench`, `circuit`, `placement`, `arrange` |
| The model and the search | `curve`, `flow`, `discharge`, `outcome`, `estimate`, `swaps` |
| Reading and saving | `paste`, `columns`, `rows`, `project`, `examples` |
| Preparing what's shown | `outline`, `readout`, `chart`, `listing`, `wording`, `figures` |
| The page's state | `workspace`, `selection`, `playback`, `advice`, `dialogs` |
| Views | `app`, and the files that end in `_view` or `_views` |

The page uses Stet's look, tree_view, data_table, undo, dialogs, menus, tabs, toasts, tooltips, shortcuts and icons. It leaves these parts:

- **Panes,** apart from its divider, since the two columns have to stack on a phone.
- **data_table's grid and uploads,** since a tray comes from a spreadsheet's clipboard, and one text box serves both to paste it and to correct it.
- **zoomable,** since the diagram wraps and scrolls, which keeps its text readable.
- **sortable and combobox,** since tree_view does the dragging, and the menus already find an item by its first letters.
