# Cells in Series and Parallel

This page helps you build a battery pack from cells that you've measured. You paste each cell's capacity and resistance, and nest the cells in series and parallel groups. The page shows how they share the current, which one ends the discharge, and how much charge is stranded in the rest. It then proposes swaps that even out the groups, and prints a placement list by serial number.

It runs in the browser with no server, and keeps your work there. It's written in Stet, whose pages are experimental, and has only been tried in Chromium.

## From a paste to a placement list

Run `stet run --watch`, and open http://127.0.0.1:8080. A first visit shows some example cells, which these steps replace.

1. Choose **Paste cells**, and paste these six lines. Check what the dialog says that it has read, and choose **Use these cells**.

   ```
   Serial,Capacity (mAh),Resistance (mΩ)
   A,2000,30
   B,2200,30
   C,3000,30
   D,3200,30
   E,3100,30
   ```

2. The Arrange dialog opens. Choose **In the tray's order**, join 2 cells in parallel and then 2 of those in series, and choose **Build the pack**. E is left as a spare.
3. Enter 5 under **Load (A)**. The page says that A ends the discharge at S1-P1 after 50 min 23 s, with 2.00 Ah stranded in 3 other cells. S1-P1 is the first branch of the first group in series.
4. Under **Even it out**, the page proposes to swap A with E, and then B with C, for 1 h 04 min 41 s. Choose **Make all the swaps**.
5. Open the **Placement list**, and print or download it. It puts B at S2-P1, C at S1-P2, D at S2-P2 and E at S1-P1.

With your own cells, you can reject the bad ones before you arrange the rest, and let **Matched** choose and order them. **Play** shows the discharge as it goes, and **Cells** and **Groups** have its figures. [The rules](#the-rules) explain each part of the page. Read the [Limits](#limits) before you build a real pack.

## What's proved, and what's only tested

The first three rules here are the brief's, from SPEC.md. A proof holds for every input, but it takes each cell as it was read. How a paste is split into lines, which column is which, and its units and numbers are only tested, apart from what's said below. Nor do the proofs rule out a panic or a run that never ends. Indexes, overflow and the ranges of measurements are checked at run time wherever they aren't proved.

### Each physical cell is used at most once

The proofs show that:

- No pack has a serial number twice, or one that isn't in its tray, after any edit or swap, or when it's loaded. Nor do two groups get mixed up by sharing a number (`bench.stet`).
- Each edit of the outline, and each swap, makes the change that was asked for, and leaves every other part where it was. A refused edit changes nothing. One is only refused if its part isn't there, is rejected or can't go there, or if it would remove or nest the pack itself (`bench.stet`, `marks.stet`).
- No two parts of a pack have the same position (`layout.stet`).
- The placement list has each of the pack's cells once, with its own position and measurements. Its download has a line for each row, with that row's serial number and position (`listing.stet`).
- No two serial numbers in a pasted tray count as the same (`paste.stet`).
- No file that opens, however it was edited, places a cell twice, even under two spellings. Its tray has from 1 to 1,000 cells, and no serial number there is blank or counts as the same as another (`pack_file.stet`).

It's only tested which serial numbers count as the same, and that a cell keeps its place when the tray is replaced. So are the shape that Arrange builds, the edit that a button or a drag asks for, the placement list's order, and the measurements and apostrophes in its download.

### Branch currents add up to their group's current

The proofs show that:

- At every moment of a run, and at every depth, parallel branches add up to their group's current to the nanoamp, each part in series carries its group's current, and the pack carries the load (`flow.stet`, `discharge.stet`).
- Each cell's amps are its share of those very currents. Every cell starts full, and at each step loses those amps × the time, or else is held at its limit (`discharge.stet`).
- The current that's handed to the outline and the diagram for a cell or a group is that part's own (`readout.stet`).

The last branch is given what's left, so the proofs don't show that the shares are right. That's tested, by checking that parallel branches stay at one voltage in generated packs, nested up to four deep. It's also only tested that each step is the right length, that no cell goes on giving current once it's at its limit, and that the page shows the right moment of the run.

### Parallel branches with different nominal voltages are refused before any discharge is calculated

It's proved that a run only exists for a pack with no such branches and no empty group, at any depth, and that every other pack passes the check (`circuit.stet`). The groups that a refusal names, and its words, are only tested.

It's also proved that in a paste with headings, a nominal voltage is either the one typed in the dialog, or comes from a column that its heading or your answer calls nominal or rated (`paste.stet`). It isn't proved that such a column is found and read correctly. If it's missed, unlike cells can pass in parallel, so check the voltages that the dialog shows.

### A rejected cell is never in the pack, and every cell is in exactly one place

The proofs show that:

- No pack has a cell that's beyond a bound or rejected by hand, after any change, or when it's loaded from the browser or a file. Only the tray's own cells are rejected by hand (`bench.stet`).
- Each cell of the tray is just once in the pack, among the spares or among the rejects. Each reject has all of its reasons and no others, and no other cell is listed as one (`bench.stet`, `screening.stet`).
- Changing a bound or a rejection leaves every group, and every cell but the rejects, where it was (`bench.stet`).
- Replacing the tray keeps the bounds, and a cell that's still listed stays rejected by hand, under any spelling (`tray_change.stet`).

It's only tested that the bounds and rejections in force are the ones that you typed or saved, that arranging in the tray's order keeps them, and that a paste marks no other cell as rejected by hand.

### A paste drops no line without a word, and a batch leaves the pack as it was

The proofs show that:

- Each line after the headings gives a cell or is reported. Lines that quotation marks have joined count as one (`paste.stet`).
- A first line is only passed over if the heading that's read for the serial number has no digit. Each of its headings is then handed to the dialog, as read or as not used (`paste.stet`).
- The capacity's column is never one whose heading is recognized as saying rated or nominal (`columns.stet`).
- No cell of a batch counts as the same as one in the tray, and no batch takes the tray past 1,000 cells (`paste.stet`).
- Adding a batch changes nothing in the pack, the bounds, the rejections or the cells that were there. The new cells follow in the batch's order, with their own measurements, and each is a spare unless it's beyond a bound (`bench.stet`).

It isn't proved that the headings really are headings. It's only tested which spellings count as a rating and what's read instead, that a good batch is accepted in order and checked against the current tray, and that nothing is added while there's a problem.

### Matched never builds a pack that's refused

It's proved that any pack that Matched builds passes the check for unlike voltages and empty groups, and has the same tray, bounds and rejections (`matching.stet`, `arrange.stet`). It's also proved that its search among parallel groups in series only stops when no exchange would bring two of them closer (`balance.stet`).

It's only tested that it builds a pack whenever there are enough cells, which cells it takes, and that the finished pack keeps the three rules under [Arranging](#arranging). Those tests use generated trays, with recipes of up to five levels, and 1,000 cells in five shapes.

### The rest is only tested

- The model is compared with an exact answer for two cells in parallel, a separate slow model of two strings, and a count of the charge for generated cells. Tests also check that a run ends, just as a cell reaches its limit. It hasn't been compared with a real pack.
- The figures under Groups are compared with packs that were worked out by hand, and their capacities and resistances with a separate slow model.
- Proposals for generated packs are compared with trying every swap, and with Matched. Making their swaps has to give the longer runtime that was promised.
- Generated packs, trays and conditions have to come back exactly from the browser and from a file, and generated bounds and rejections from a file. A refused file has to give its reason, and change nothing.
- Page tests cover Undo and what the page draws. They read back the dialogs, figures, tables and charts for packs that were worked out by hand, and follow the example above.

## The rules

### The tray

The tray is all the cells that you've measured, up to 1,000, including spares and rejects.

Two serial numbers are one cell if they only differ in capitals, full-width letters, characters that don't show, or the width of a space or a dash. "Any spelling" means these.

**Paste cells** replaces the tray, in the order pasted, and **Edit the tray** does the same, starting from the cells that you have. The bounds are kept. A cell that's still listed, under any spelling, stays rejected by hand, or keeps its place unless it's rejected now. A cell that's left out is forgotten. If none of the pack's cells is listed, its groups are cleared too.

**Add cells** puts a batch at the end of the tray, in the order pasted, and doesn't open Arrange. Each new cell is a spare, unless the bounds reject it. Nothing else changes, even in an unfinished pack. A batch can't have a cell that's already in the tray, under any spelling, even if that's rejected or measures the same. Use Edit the tray to give a cell new measurements.

### How a paste is read

All three dialogs read a paste in this way, each with its own headings, units and nominal voltage.

- **Each line is a cell,** with a serial number, a capacity, a resistance and, if you have it, a nominal voltage. With no headings, the columns are taken in that order.
- **A first line with no readable number is the headings.** They may be in English or Korean, and may give units. If the serial number's heading has a digit, as in "SN001, <1 mAh, >200 mΩ", the line is reported instead, since it may be a dead cell.
- **A capacity that's called rated or nominal is never read.** Another capacity column is used if there is one, and otherwise the paste is refused.
- **The nominal voltage** comes from a column that's called nominal or rated, such as "Rated", "NomV" or "정격". If there's none, or a cell's is blank, it's the one typed in the dialog. A measured voltage, such as "OCV" or "End voltage", is never read. If the only voltage is of some other kind, such as "Typical voltage", the paste is refused until it's renamed.
- **A plain voltage is asked about.** If the voltage would come from a column that's just headed "Voltage", "V" or "전압(V)", you have to say whether that's nominal or measured. The dialog asks afresh when that heading changes, or when it's opened again.
- **A comma in a number** is only accepted where it could be between thousands, so a decimal comma is refused.
- **A line with only spaces between its values** has to fill every column, if any column isn't used.
- **Any problem refuses the whole paste,** and the dialog says what it is. A cell that's listed twice, under any spelling, is a problem, and so is a tray that would be too large. A paste with no cells can't be used either.
- **Quotation marks can join lines,** as in a note or a heading that wraps. Two ditto marks do that too, and can hide a cell. So the dialog names the lines that are joined, but still lets you go on.

The dialog says how many cells it read, their ranges, and how many of them any bounds reject. It names the heading or the column for each value, or says that the voltage is the typed one. For a batch, it also says how many cells the tray will then have.

### Rejects

A cell is rejected if it's under the least capacity or over the most resistance, which are the two bounds above the outline. You can also pick a cell and reject it by hand.

A blank bound is none, and a cell exactly on one passes. A bound applies once it's entered. It has a pasted measurement's range, and is rounded to three decimals as that is. Any other entry is treated like a bad load.

Nothing places a reject. A placed cell that becomes one leaves the pack, and a notice names it until the next change. Its group stays, even if it's empty. A cell that passes again is a spare.

The outline lists rejects apart from spares, each with all its reasons. So does the placement list, but not its download. **Cells** gives their position as "Rejected".

### Arranging

**Arrange** builds a regular pack from a recipe, such as "4 in parallel, then 6 of those in series". The suggested recipe fits the cells that can be used, until you change it. The same tray and choices always give the same pack. For any other shape, drag rows in the outline, or pick a cell or a group and use its buttons.

**In the tray's order** takes the first cells that aren't rejected. **Matched** takes the largest of one nominal voltage, with ties going to the lower resistance and then to the tray's order. If the accepted cells have several voltages, you pick one, and the commonest is offered first. Matched keeps three rules:

1. For parallel groups in series, no exchange of two cells brings their two groups' capacities closer.
2. For strings in parallel, the largest cells share the first string, and so on down.
3. No shape gets less capacity than the same cells would give in the tray's order.

A level with a count of 1, or one that's wired like the level before, doesn't make a new shape. In a deeper one, such as strings of parallel groups, the first two rules apply to the innermost two levels. Further out, whole strings are exchanged as cells are, and the largest cells go to the first string unless that would break the third rule.

### The discharge

Nominal voltages add up in series, and are compared to the millivolt, so 3.6 V in parallel with 3.7 V is refused. So is an unfinished pack, which has an empty group. A refused pack can still be edited, but has no figures, swaps or placement list.

In the model, every cell starts full, and is an open-circuit voltage behind a fixed resistance. One of three rough curves, scaled to each cell's nominal voltage, serves the whole pack. There's no heat, wiring resistance or relaxation, so the model is for comparing arrangements, and not for rating a pack.

The load is a steady current, from 0.01 to 10,000 A. The limit is a state of charge, as a whole percentage from 0 to 90. Any other entry stays in its field, with what's allowed beside it, and the figures stay those of the last good value.

The limit isn't a voltage, since cells in parallel would all reach that together. But **Discharge** warns if the load sags a cell below two thirds of its nominal voltage.

Stranded charge is what the cells still have above the limit, added up over all of them. So in a series pack it can be more than the Ah delivered.

### Groups and figures

**Groups** lists the pack and every group. In parallel, capacities add, and so do the reciprocals of resistances. In series, the smallest capacity counts, and resistances add. A series group whose parts differ in capacity names the smallest, or all that tie: a group by its position, and a cell by its serial number.

A pack or a group of two or more parts has spreads, which are the largest part minus the smallest, over their mean. One of a single part has none, wherever it's shown.

The page rounds each figure by itself, so their last digits may not add up. In the outline, a long serial number pushes its mAh and mΩ out of sight until the outline is widened, and a heading only shows while there are figures under it.

### Swaps

Swaps aim for runtime alone, and are only between cells of one nominal voltage. Up to 12 are proposed at a time, if together they add 0.2%. When it takes more to add that much, as when more groups than that are equally weak, it's as many as it takes. A swap may lose time by itself, and then its loss is shown beside it. A proposal also gives the pack's capacity spread and highest load, now and after all the swaps.

- On a tray of up to 40 cells, "No swap to propose" means that no single swap adds 0.2%.
- In a pack of any size, a cell that holds its group back, and has 1.5 times the pack's median resistance or more, is tried against spares and other cells that have much less.
- Strings in parallel, of one voltage, are also swapped toward what Matched would build. With **Use spares** off, that's Matched on the pack's own cells. On a tray of up to 40 cells, taking proposals until none is left comes within 2% of Matched's runtime. More than 12 such swaps are only proposed if the whole way to Matched adds 10%, or 0.2% for every 12.

### The placement list

The list gives each cell's position and measurements, the bounds, and the pack's capacity and spreads. A column's numbers all have as many decimals as the finest one needs, so nothing is rounded.

The download doesn't add those zeros. It puts an apostrophe before a serial number that a spreadsheet would change or run, such as 007.

### Undo and saving

Undo takes back the latest changes to the tray, the rejects, the pack, the load, the limit or the curve, until the page is closed or reloaded, or another tab makes a change. Adding a batch or opening a file is one step, and so is a rejection together with the cells that it takes out of the pack.

The browser keeps only one pack, so an example or a file asks before it replaces your own work. Examples have no bounds or rejections, and giving one either makes it your own work. Work that was saved before there were rejects opens with none.

**Save to a file** downloads pack.json, even for a refused or unfinished pack. It has the whole tray in its order, the bounds, the rejections by hand, the outline, the load, the limit and the curve. **Open a file** brings all of that back, in any browser, and a refused pack opens as refused.

The file is JSON, with measurements in mAh, mΩ and V, to three decimals at most. In its outline, a group comes after its parts, and gives its own number, its wiring and how many parts it has. The bounds and the rejections by hand are left out if there are none.

A file is refused whole in each of these cases. The page then says why, and changes nothing.

- It isn't a saved pack, is cut short, lacks any other field or has an unknown one.
- It places a cell twice, places a rejected one, or places or rejects one that isn't in its tray.
- It holds what a paste or a field would refuse, such as a bad bound, two spellings of one cell, an empty tray or too large a one.
- Its groups are nested more than 100 deep.

Saving warns if the file won't open again. That takes a pack that's nested too deep, or lookalike serial numbers that an earlier version of the page let in.

## Limits

Some pastes are misread, so check what the dialog says.

- **Headings are partly a guess.** "Design capacity" is taken for the measured one, and a voltage under "Spec" or "Rated value" isn't read. "Discharge time (s)" can be taken for the serial number, and "Insulation resistance (MΩ)" for the resistance, in mΩ.
- **Not every unknown unit is refused.** A capacity in "As" or "암페어시" is read in the dialog's unit.
- **With no headings, an extra value shifts the rest,** as in "Cell 27 2900 30", and a measured voltage is taken as nominal.
- **A blank voltage isn't asked about,** even beside cells whose voltage isn't the typed one.
- **A dead cell on the first line** can pass for headings if its serial number has no digit. The dialog then quotes it as such.
- **A spreadsheet's last row,** such as "Average", becomes a cell.
- **A semicolon in a note** gets a paste with commas refused, for a wrong reason.
- **30,125 is read as 30125,** even if its comma was a decimal one.
- **0017 and 17 are two cells,** as are a Latin A and a Cyrillic А. So a cell that's listed again with its zeros dropped by a spreadsheet, or with the download's apostrophe, isn't caught, and doesn't stay rejected by hand.

Some slips can lose work.

- **Undo only goes back 100 changes.**
- **Edit the tray can undo another tab's correction,** if that's made while the dialog is open. It also clears the groups of a pack that has no cells, without saying so.
- **A mistyped bound can empty the pack,** and only Undo puts the cells back.
- **A double click on Reject by hand** takes the rejection back, and leaves the cell a spare.
- **Nesting by hand has no limit.** At about 140 deep the page can't draw the pack, and fails again at every reload.

The page has these other gaps.

- **A bound or a load with a comma,** such as 2,500, is refused without saying that the comma is the trouble.
- **The downloaded list doesn't protect a serial number that looks like a date,** such as MAR12.
- **Only the bound on resistance keeps a failed cell out of a proposal.** Discharge warns of its sag once it's placed, but the placement list doesn't.
- **Matched evens out capacity, and not resistance.** It doesn't promise the best pack there is, since exchanging several cells at once may do better.
- **On a tray of more than 40 cells, the search can miss a swap** that adds a few percent. At any size, a proposal may not be the best arrangement, and may have a swap that could be left out at no cost. If you make only the first swap of a long proposal and it loses time, the next proposal may be to take it back.
- **A tray of 1,000 cells is slow.** A change takes about a second to draw, and playback is jerky. The search for swaps usually takes a second or two, up to about 6 s for a proposal of dozens, and 20 s for 250 equally weak groups. Matched adds about a second, or three if the capacities run all the way from 1 mAh to 2,000 Ah.

## The code

    stet test       # needs Node 22.15 or later, and Chromium
    stet prove      # proves the claims
    stet release    # writes the site to site/dist

The code is all in site/src, with each file's tests and styles beside it.

| Job | Files |
|-|-|
| The pack and its rules | `cell`, `serials`, `screening`, `layout`, `bench`, `tray_change`, `circuit`, `placement`, `rating` |
| What an edit does, for its claims | `marks`, with the lemmas in `proofs/` |
| Reading a paste | `splitting` finds its lines, `heading` says what each heading is, `columns` chooses among them, and `paste` reads the cells |
| Building a pack | `arrange`, `shapes`, `matching`, `balance` |
| The model | `curve`, `flow`, `discharge`, `outcome` |
| The search for swaps | `swaps` runs the methods in `estimate`, `laggards` and `regrouping`, and `evenness` sums up a proposal |
| Saving, and the examples | `project`, `rows`, `pack_file`, `examples` |
| Preparing what's shown | `outline`, `readout`, `chart`, `listing`, `wording`, `figures` |
| The page's state | `workspace`, `selection`, `playback`, `advice`, `dialogs`, `entry` |
| Views | `app`, and the files that end in `_view` or `_views` |
| Small shared helpers | `numbers`, and for tests `helpers` and `page_helpers` |

Spec functions and slow models, such as `rated`, `spelled`, `slow_strings` and `slowly`, look like copies of the code that they check. Keep them separate, since a slip would otherwise change both.

The page uses Stet's look, tree_view, data_table, the file button from uploads, undo, dialogs, menus, tabs, toasts, tooltips, shortcuts and icons. It leaves out these parts:

- **Panes** isn't used, apart from its divider, since the two columns have to stack on a phone.
- **data_table's grid** isn't needed, since a tray comes from a spreadsheet's clipboard, and one text box serves both to paste it and to correct it.
- **The rest of uploads** isn't needed, since a file is read at once, and isn't sent anywhere.
- **zoomable** isn't used, since the diagram wraps and scrolls, which keeps its text readable.
- **sortable and combobox** aren't needed, since tree_view does the dragging, and the menus already find an item by its first letters.
