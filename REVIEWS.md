# Reviews

## 2027-01-08, at 85e2816

I tried about 70 pastes with odd headings, units and lines; 13 edited, doubled or cut files; cells on a bound; respelled serial numbers; drags; reloads; two tabs; full storage; 105 changes and their Undo; and 1,000 cells, in three shapes and in print. Each case below was seen on the page.

The proved rules held wherever I tried them. For 51 generated packs, a separate model named the same first cell, and gave the runtime to within 0.4%. In 150 more, the swaps gave the runtime that they promised. All of the bugs are in reading a paste, apart from the last.

### Bugs, worst first

**1. Unlike cells pass in parallel if their voltage is headed "Rated".** Paste this, and arrange 2 in parallel, in the tray's order:

    Serial,Capacity,Resistance,Rated
    L,3000,30,3.2
    N,2900,31,3.6

- Right: the pack is refused, as SPEC.md requires and as it is under "Nominal", or else the paste is. README.md says that the voltage comes from a column that's called nominal or rated, and that a lone voltage under some other name is refused.
- Seen: both cells become 3.6 V, and the pack runs for 1 h 10 min 48 s. The dialog's only hints are "3.6 V" and a grey "Not used: Rated". It's the same for "정격", "RatedV", "Vrated" and "NomV".

**2. A batch's first line can be dropped without a word.** In Add cells, paste a dead cell and then a good one, with no headings and with tabs between the values:

    SN001	<1 mAh	>200 mΩ
    SN002	3000 mAh	30 mΩ

- Right: the line is reported and nothing is added, by the ticket's "No line of a batch is dropped without a word". With the lines the other way round, the dialog does say "Line 2: “<1 mAh” isn't a capacity."
- Seen: "This adds 1 cell", with no warning. SN002 is added, and SN001 is never mentioned. It's the same for a first line of `CELL-01,CAP NG,IR NG` or `S001,용량 불량,저항 불량`.

**3. A time in seconds is taken for the serial number.** Paste this, and arrange it:

    Label,Discharge time (s),Capacity (mAh),DCIR (mΩ)
    KR-001,3601,3000,30
    KR-002,3555,2900,31

- Right: the cells are KR-001 and KR-002, or the paste is refused for having no serial number. Nobody can build a pack from a list of discharge times.
- Seen: the paste is accepted, and the placement list has the serial numbers 3555 and 3601. The dialog shows no serial numbers, and only says "Not used: Label".

**4. Some units that aren't understood are read as mAh.** Add `Serial,Capacity (As),Resistance` and `E,10800,30`.

- Right: 3000 mAh, or a refusal, since README.md says that a unit that isn't understood is refused.
- Seen: "This adds 1 cell: 10800 mAh". Under "용량(암페어시)", which is Korean for capacity in Ah, 3.1 becomes 3.1 mAh.

**5. A semicolon in a note gets a good CSV refused, for a wrong reason.** Add `Serial,Capacity,IR,Note` and `E,2900,30,"dented; retest"`.

- Right: E is added, as it is when the note is just `dented`. It's valid CSV, and the column isn't used.
- Seen: "Line 2: an unquoted cell contains a quote." Without the quotation marks, it's "Line 2: “retest” isn't a capacity."

**6. The downloaded list doesn't protect a serial number that looks like a date.** Place MAR12, DEC-01 and 007, and download the CSV.

- Right: each has an apostrophe, as README.md promises for one that a spreadsheet would change. `stet doc csv.Writer.for_people` says that MAR12 is read as a date. I had no spreadsheet to try.
- Seen: only 007 has one.

### For the owner to decide

These are known or may be meant, but could hurt.

- **Ditto marks hide a cell in Paste cells.** `Serial,Capacity,IR,Lot`, `E,2900,30,L7`, `F,2400,55,"` and `G,2500,40,"` give "2 cells", with no warning. Should it warn, as Add cells does?
- **A cell can get into the tray twice, or lose its rejection.** With 0017 in the tray, Add cells accepts 17. It also accepts the page's own downloaded list, as '0017. And if 0017 is rejected by hand, a paste that lists it as 17 lets Matched place it.
- **Edit the tray can undo another tab's correction.** Open it in two tabs. Change D from 2500 to 1500 mAh in one, and then change C in the other. D is 2500 again in both, and nothing says so.
- **Edit the tray clears the groups of a pack that has no cells,** even if nothing was edited, and the dialog doesn't say so. A mistyped bound, such as 25000, is enough to empty a pack, and correcting the bound doesn't put the cells back. Only Undo does.
- **Voltages are assumed without asking.** With no headings, a fourth column of 4.12 and 4.11 is taken as nominal. A blank under "Nominal" becomes 3.6 V, beside a cell of 3.2 V. Only the dialog's range shows either.
- **A rated capacity can be taken for the measured one.** Under `Serial,Rated capacity (mAh),DChgCap,IR`, cells that measure 2950 and 2100 both get their rated 3000, with "Not used: DChgCap".
- **A spreadsheet's last row, `Average,2950,30.5`, becomes a cell.**
- **"No swap to propose" can miss 5%,** which is more than the 3% that README.md gave. Take, in mAh and mΩ, A 2458 35, B 2876 56, C 2465 27, D 2903 54, E 2895 48, F 2877 31, G 2705 44, H 2897 55, I 2831 54, J 2932 43, K 3094 50 and L 2960 32. Arrange them in order, as 3 in series and 4 of those in parallel, at 11 A, a limit of 20 and the flat curve. Swapping C with G takes 42 min 24 s to 44 min 31 s.
- **Nesting by hand can make a pack that won't load.** At 160 deep it's drawn and saved, and the page then panics on a reload.
- **Undo stops after 100 steps,** which README.md didn't say.
- **A bound of 2,500 is refused** with "The least capacity has to be from 1 to 2,000,000 mAh", which doesn't say that the comma is the trouble. So is a load of 1,000.
