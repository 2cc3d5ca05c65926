# Cells in Series and Parallel

A page for building a battery pack from measured cells. It shows how uneven cells share current, which one ends the discharge, and how much charge is stranded in the rest. It proposes swaps that even out the groups, and prints a placement list by serial number.

It runs in the browser with no server, and keeps your work there. It's written in Stet, whose pages are experimental, and has only been tried in Chromium.

    stet run --watch    # serves it at http://127.0.0.1:8080
    stet test           # needs Node 22.15 or later, and Chromium
    stet prove
    stet release        # writes the site to site/dist

## Using it

1. **Paste cells** from a spreadsheet: serial number, capacity, resistance and, if you have it, nominal voltage. Headings may be in English or Korean, and may give units. The dialog names the heading that it read for each value, or says that the voltage is the typed one. **Edit the tray** corrects them later, and **Add cells** adds another batch.
2. **Reject** bad ones, by the two bounds above the outline, or by picking a cell.
3. **Arrange** the rest, as in "4 in parallel, then 6 of those in series". For any other shape, drag rows in the outline, or pick a cell or a group and use its buttons.
4. Set the load and the limit. **Play** the discharge, or read the figures under **Cells** and **Groups**.
5. Make the swaps under **Even it out**, and print or download the **Placement list**.

Undo takes back the last 100 changes to the tray, the rejects, the pack, the load, the limit or the curve, until the page is closed or reloaded, or another tab makes a change. The browser keeps only one pack, so an example asks before it replaces yours.

## Adding a batch

**Add cells** reads a batch as any paste is read, with its own headings, units and nominal voltage. The dialog says how many cells it adds, their ranges, how many the tray will then have and, if there are bounds, how many of the new cells they reject.

- The new cells go to the end of the tray, in the order pasted. Each is a spare, unless the bounds reject it. It's one step for Undo, and Arrange doesn't open.
- The pack stays as it was, even an unfinished one. So do the bounds, the rejections and the cells that were already in the tray.
- No line is dropped without a word. If there's any problem, the dialog says what it is, and nothing is added. Nor can an empty batch be added.
- A cell that's already in the tray is a problem, under any spelling that counts as the same, even if it's rejected or measures the same. **Edit the tray** is the way to give it new measurements.
- So is a batch that would take the tray past 1,000 cells, rejects included.
- Quotation marks can join several lines into one, as in a note or a heading that wraps. Two ditto marks do that too, and can hide a cell. So the dialog names the lines that are joined, but still lets you add the batch. Paste cells and Edit the tray do the same.

## Rejects

A cell is rejected if it's under the least capacity, over the most resistance, or rejected by hand. A blank bound is none, and a cell exactly on one passes. A bound applies once it's entered. It has a pasted measurement's range, and is rounded to three decimals as that is. Any other entry is treated like a bad load.

- The outline lists rejects apart from spares, each with all its reasons. So does the placement list, but not its download. **Cells** gives their position as "Rejected".
- Nothing places a reject. A placed cell that becomes one leaves the pack, in the same step for Undo, and a notice names it until the next change. Its group stays, even if empty. A cell that passes again is a spare.
- A paste keeps the bounds, and says how many cells they'd reject. A cell that's still listed stays rejected by hand, under any spelling that counts as the same. One that's left out is forgotten.
- Examples, and work that was saved before there were rejects, open with none. A bound or a rejection makes an example your own work.

## Arranging

**In the tray's order** takes the first cells that aren't rejected. **Matched** takes the largest of one nominal voltage, with ties going to the lower resistance and then to the tray's order. If the accepted cells have several voltages, you pick one, and the commonest is offered first. The suggested recipe fits the cells that can be used, until you change it. The same tray and choices always give the same pack.

- For parallel groups in series, no exchange of two cells brings their two groups' capacities closer.
- For strings in parallel, the largest cells share the first string, and so on down.
- No shape gets less capacity than the same cells would give in the tray's order.

A level with a count of 1, or one that's wired like the level before, doesn't make a new shape. In a deeper one, such as strings of parallel groups, the first two rules apply to the innermost two levels. Further out, whole strings are exchanged as cells are, and the largest cells go to the first string unless that would break the third rule.

## Groups

**Groups** lists the pack and every group, unless the pack is refused or unfinished. In parallel, capacities add, and so do the reciprocals of resistances. In series, the smallest capacity counts, and resistances add. A group of two or more parts has spreads, which are the largest part minus the smallest, over their mean. A series group whose parts differ in capacity names the smallest, or all that tie: a group by its position, and a cell by its serial number.

A proposal of swaps gives the pack's capacity spread and highest load, now and after all the swaps. The placement list gives the bounds, and the pack's capacity and spreads. A pack of one part has no spreads in either.

## Swaps

Swaps aim for runtime alone, and are only between cells of one nominal voltage. It's the bound on resistance that keeps a failed cell out. Up to 12 are proposed at a time, if together they add 0.2%. When it takes more to add that much, as when more groups than that are equally weak, it's as many as it takes. A swap may lose time by itself, and then its loss is shown beside it.

- On a tray of up to 40 cells, "No swap to propose" means that no single swap adds 0.2%.
- In a pack of any size, a cell that holds its group back, and has 1.5 times the pack's median resistance or more, is tried against spares and other cells that have much less.
- Strings in parallel, of one voltage, are also swapped toward what Matched would build. With Use spares off, that's Matched on the pack's own cells. On a tray of up to 40 cells, taking proposals until none is left comes within 2% of Matched's runtime. More than 12 such swaps are only proposed if the whole way to Matched adds 10%, or 0.2% for every 12.

## Keeping a pack in a file

**Save to a file** downloads pack.json, with the tray in its order, spares included, the bounds, the rejections by hand, the outline, the load, the limit and the curve. A refused or unfinished pack can be saved too. **Open a file** brings all of that back, in any browser. It asks before replacing your own work, as an example does, and is one step for Undo.

A file is refused whole, with a sentence saying why, if it isn't a saved pack, is cut short, places a cell twice, places a rejected one, places or rejects one that isn't in its tray, or holds what a paste or a field would refuse. That includes a bad bound, two serial numbers that count as one, and more than 1,000 cells. Then nothing changes. A pack with unlike voltages in parallel opens, and is shown as refused.

The file is JSON, with measurements in mAh, mΩ and V, to three decimals at most. In its outline, a group comes after its parts, and gives its own number, its wiring and how many parts it has. The bounds and the rejections by hand are left out if there are none. Any other field that's missing or unknown is refused, and so is an empty tray. Saving warns if the file won't open again. That takes a pack that's nested too deep, or lookalike serial numbers that an earlier version of the page let in.

## The rules, and what's proved

The proofs take each cell as it was read. How a paste is split into lines, which column is which, and its units and numbers are only tested, apart from what's said below of headings. Limits lists pastes that are misread.

### Each physical cell is used at most once

It's proved that:

- No pack has a serial number twice, or one that isn't in its tray, after any edit or swap, or when it's loaded. Nor do two groups get mixed up by sharing a number (`bench.stet`).
- Placing, removing, moving, nesting, ungrouping, rewiring, adding a group and swapping each make the change that was asked for, and leave every other part where it was (`bench.stet`, `marks.stet`).
- A refused edit changes nothing. One is only refused if its part isn't there, is rejected or can't go there, or if it would remove or nest the pack itself (`bench.stet`).
- No two parts of a pack have the same position, such as S2-P3 (`layout.stet`).
- The placement list has each of the pack's cells once, with its own position and measurements. The downloaded file has a line for each row of that list, with that row's serial number and position (`listing.stet`).
- No two serial numbers in a pasted tray count as the same (`paste.stet`).
- No file that opens, however it was edited, places a cell twice, under one spelling or under two that count as the same. Its tray has from 1 to 1,000 cells, and no serial number there is blank or counts as the same as another (`pack_file.stet`).

These are only tested:

- Which serial numbers count as the same.
- That Paste cells and Edit the tray leave a cell in its place if it's still listed and isn't rejected. If they list none of the pack's cells, its groups are cleared too.
- The placement list's order, and the measurements in its download.
- That the download puts an apostrophe before a serial number that a spreadsheet would change or run, such as 007. It misses one that looks like a month and a number, such as MAR12.
- The shape that Arrange builds, and which edit a button or a drag asks for.

### A rejected cell is never in the pack, and every cell is in exactly one place

It's proved that:

- No pack has a cell that's under the least capacity, over the most resistance or rejected by hand, after any edit, swap, paste, batch or Arrange, or when it's loaded from the browser or a file. Only the tray's own cells are rejected by hand (`bench.stet`).
- Each cell of the tray is in the pack, among the spares or among the rejects, and only once. The rejects are just those that are beyond a bound or rejected by hand, and each has all of its reasons and no others (`bench.stet`, `screening.stet`).
- Setting a bound, rejecting a cell or taking that back takes the rejects out of the pack, and leaves every group and every other cell where it was (`bench.stet`).
- A paste keeps the bounds, and a cell that's still listed stays rejected by hand, under any spelling that counts as the same (`paste.stet`).

It's only tested that the bounds and rejections in force are the ones that you typed or saved, that arranging in the tray's order keeps them, and that a paste marks no other cell as rejected by hand. So are Undo and what the page shows of the rejects.

### Adding cells leaves the pack as it was, and drops no line without a word

It's proved that:

- Adding a batch changes nothing in the pack, the bounds or the rejections by hand. The tray's cells keep their order and measurements, and no reject comes back (`bench.stet`).
- The new cells follow them in the batch's order, with their own measurements. Each is a spare unless it's beyond a bound (`bench.stet`).
- No cell of a batch counts as the same as one in the tray, and no batch takes the tray past 1,000 cells (`paste.stet`).
- In a batch or any other paste, each line after the headings gives a cell or is reported (`paste.stet`). Lines that quotation marks have joined count as one.
- A first line is only passed over if the heading that's read for the serial number has no digit. Each of its headings is then handed to the dialog, as read or as not used (`paste.stet`).

It isn't proved that the headings really are headings. A first line with no readable number is taken for them. If the serial number's heading has a digit, as in "SN001, <1 mAh, >200 mΩ", the line is reported as a problem. A dead cell with no digit there can still pass for headings, and then the dialog quotes it as such.

It's only tested that a good batch is accepted in the order pasted, that the dialog checks it against the current tray, and that nothing is added while there's a problem. So are the dialog's figures, the headings that it names, its warning about joined lines, Undo and saving.

### Matched never builds a pack that's refused

It's proved that any pack that Matched builds passes the check for unlike voltages and empty groups, and has the same tray, bounds and rejections (`matching.stet`, `arrange.stet`). It's also proved that its search among parallel groups in series only stops when no exchange would bring two of them closer (`balance.stet`).

That it builds a pack whenever there are enough cells is only tested. So are which cells it takes, and that the finished pack keeps the three rules under Arranging. Those tests use generated trays, with recipes of up to five levels, and 1,000 cells in five shapes.

### Branch currents add up to their group's current

It's proved that:

- At every moment of a run, and at every depth, parallel branches add up to their group's current to the nanoamp, each part in series carries its group's current, and the pack carries the load (`flow.stet`, `discharge.stet`).
- Each cell's amps are its share of those very currents. Every cell starts full, and at each step loses those amps × the time, or else is held at its limit (`discharge.stet`).
- The current that's handed to the outline and the diagram for a cell or a group is that part's own (`readout.stet`).

The last branch is given what's left, so the proofs don't show that the shares are right. That's tested, by checking that parallel branches stay at one voltage in generated packs, nested up to four deep. It's also only tested that each step is the right length, that no cell goes on giving current once it's at its limit, and that the page shows the right moment of the run. The page rounds each figure by itself, so their last digits may not add up.

### Parallel branches with different nominal voltages are refused before any discharge is calculated

It's proved that a run only exists for a pack with no such branches and no empty group, at any depth, and that every other pack passes the check (`circuit.stet`). The groups that a refusal names, and its words, are only tested.

It's also proved that in a paste with headings, a nominal voltage is either the one typed in the dialog, or comes from a column that its heading or your answer calls nominal or rated (`paste.stet`).

It isn't proved that such a column is found and read correctly. If it's missed, every cell gets the typed voltage, and unlike cells can then pass in parallel. A cell whose voltage is blank gets the typed one too. With no headings, a fourth column is always taken as nominal. So check the voltages that the dialog shows.

Voltages add up in series, and are compared to the millivolt, so 3.6 V beside 3.7 V is refused. A refused pack can still be edited, but has no figures, swaps or placement list.

### A rated capacity isn't taken for the measured one

It's proved that the capacity's column is never one whose heading is recognized as saying rated or nominal (`columns.stet`). Which spellings are recognized is only tested, and so are the choice of another column and the refusal when there's none.

### The rest

The proofs are about calls that return, so they don't rule out a panic or a run that never ends. Indexes, overflow and the ranges of measurements are checked at run time wherever they aren't proved. These are only tested:

- The model's numbers, against an exact answer for two cells in parallel, a separate slow model of two strings, and a count of the charge for generated cells. It hasn't been compared with a real pack.
- That a pack comes back exactly as it was, from the browser or from a file, for generated packs, trays and conditions, and from a file for generated bounds and rejections too. So are the reason that's given for a refused file, and that nothing changes then.
- The figures under Groups, against packs that were worked out by hand. Capacities and resistances are also checked against a separate slow model.
- That a run comes to an end, just as a cell reaches its limit.
- That making the proposed swaps gives the runtime that was promised, which is longer than before. The search checks each swap with a full run.
- The rules under Swaps. Generated packs are compared with trying every swap, and with Matched.
- All that the page draws. Page tests read back the figures, tables and charts for packs that were worked out by hand.

## What the brief left open

- **The model.** Every cell starts full, and is an open-circuit voltage behind a fixed resistance. One of three rough curves, scaled to each cell's nominal voltage, serves the whole pack (`curve.stet`). The load is a steady current. There's no heat, wiring resistance or relaxation, so it's for comparing arrangements, and not for rating a pack.
- **The load** is from 0.01 to 10,000 A, and the limit a whole number from 0 to 90. Any other entry stays in its field, with what's allowed beside it, and the figures stay those of the last good value.
- **A cell's limit is a state of charge,** and not a voltage, since cells in parallel would all reach a voltage together. Discharge warns if the load sags a cell below two thirds of its nominal voltage.
- **Stranded charge** is what the cells still have above the limit, added up over all of them. So in a series pack it can be more than the Ah delivered.
- **In the outline,** a long serial number pushes its mAh and mΩ out of sight, until the outline is widened. A heading only shows while there are figures under it.
- **In the placement list,** a column's numbers all have as many decimals as the finest one needs, so nothing is rounded. The downloaded list doesn't add zeros.
- **A tray holds up to 1,000 cells.** At that size a change takes about a second to draw, and playback is jerky. The search for swaps usually takes a second or two, up to about 6 s for a proposal of dozens, and 20 s for 250 equally weak groups. Matched adds about a second, or three if the capacities run all the way from 1 mAh to 2,000 Ah.
- **Two serial numbers are one cell** if they only differ in capitals, full-width letters, characters that don't show or the width of a space or a dash. A paste that has both is refused.
- **Paste cells replaces the tray,** in its own order, and a cell that's still listed keeps its place. If a column isn't used, a line that has only spaces between its values has to fill every column.
- **A capacity that's called rated or nominal is never read,** in English or Korean. Another capacity column is used if there is one, and otherwise the paste is refused.
- **The nominal voltage** comes from a column that's called nominal or rated, such as "Rated", "NomV" or "정격", or else from the dialog. If it would come from one that's just headed "Voltage", "V" or "전압(V)", the dialog asks whether that's nominal or measured, and the cells can't be used until you've said. It asks afresh when that heading changes, or the dialog is opened again. A measured one, such as "OCV" or "End voltage", is never read. If the only voltage is of some other kind, such as "Typical voltage", the paste is refused until it's renamed.

## Limits

[REVIEWS.md](REVIEWS.md) has cases for most of these. Its other findings have been mended.

- **Headings are partly a guess,** so check the ones that the dialog names. "Design capacity" is taken for the measured one, and a voltage under "Spec" or "Rated value" isn't read. "Discharge time (s)" can be taken for the serial number, and "Insulation resistance (MΩ)" for the resistance, in mΩ.
- **Not every unknown unit is refused.** A capacity in "As" or "암페어시" is read in the dialog's unit.
- **With no headings, columns go by their order.** An extra value shifts the rest, as in "Cell 27 2900 30", and a fourth is taken as nominal even if it was measured. With headings or without, a blank voltage is the typed one.
- **A spreadsheet's last row,** such as "Average", becomes a cell.
- **A semicolon in a note** gets a paste with commas refused, for a wrong reason.
- **A file nests groups up to 100 deep.** At about 140 the page can't draw the pack, and fails again at every reload. Nesting by hand has no limit, and a pack that's deeper than 100 is saved with a warning that its file won't open.
- **0017 and 17 are two cells,** as are a Latin A and a Cyrillic А. So a cell that's listed again with its zeros dropped by a spreadsheet, or with the download's apostrophe, isn't caught, and doesn't stay rejected by hand.
- **The downloaded list doesn't protect a serial number that looks like a date,** such as MAR12.
- **Edit the tray can undo another tab's correction,** if that's made while the dialog is open. It also clears the groups of a pack that has no cells.
- **A mistyped bound can empty the pack,** and only Undo puts the cells back. A bound or a load with a comma, such as 2,500, is refused without saying that the comma is the trouble.
- **A double click on Reject by hand** takes the rejection back, and leaves the cell a spare.
- **With no bound on resistance, a proposal can bring in a failed cell.** Discharge then warns of its sag, but the placement list doesn't.
- **Matched evens out capacity, and not resistance,** which only breaks ties. It doesn't promise the best pack there is, since exchanging several cells at once may do better.
- **On a tray of more than 40 cells, the search for swaps is a quick one,** and can miss one that adds a few percent. At any size, a proposal isn't the best arrangement there is, and may have a swap that could be left out at no cost. If you make only the first swap of a long proposal and it loses time, the next proposal may be to take it back.
- **In a paste, 30,125 is 30125.** A decimal comma is refused, unless it could be a comma between thousands.

## The code

It's all in site/src, with each file's tests and styles beside it.

| | |
|-|-|
| The pack and its rules | `cell`, `screening`, `layout`, `bench`, `circuit`, `placement`, `rating` |
| Building a pack | `arrange`, `matching`, `balance` |
| What an edit does, for its claims | `marks`, with the lemmas in `proofs/` |
| The model and the search | `curve`, `flow`, `discharge`, `outcome`, `estimate`, `laggards`, `regrouping`, `swaps` |
| Reading and saving | `paste`, `columns`, `rows`, `project`, `pack_file`, `examples` |
| Preparing what's shown | `outline`, `readout`, `chart`, `listing`, `wording`, `figures` |
| The page's state | `workspace`, `selection`, `playback`, `advice`, `dialogs` |
| Views | `app`, and the files that end in `_view` or `_views` |

The page uses Stet's look, tree_view, data_table, the file button from uploads, undo, dialogs, menus, tabs, toasts, tooltips, shortcuts and icons. It leaves these parts:

- **Panes,** apart from its divider, since the two columns have to stack on a phone.
- **data_table's grid,** since a tray comes from a spreadsheet's clipboard, and one text box serves both to paste it and to correct it.
- **The rest of uploads,** since a file is read at once, and isn't sent anywhere.
- **zoomable,** since the diagram wraps and scrolls, which keeps its text readable.
- **sortable and combobox,** since tree_view does the dragging, and the menus already find an item by its first letters.
