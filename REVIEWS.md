# Reviews

## 2027-01-08, at 85e2816

I tried about 70 pastes with odd headings, units and lines; 13 edited, doubled or cut files; cells on a bound; respelled serial numbers; drags; reloads; two tabs; full storage; 105 changes and their Undo; and 1,000 cells, in three shapes and in print. Each case below was seen on the page.

The proved rules held wherever I tried them. For 51 generated packs, a separate model named the same first cell, and gave the runtime to within 0.4%. In 150 more, the swaps gave the runtime that they promised. All of the bugs are in reading a paste, apart from the last.

### Bugs, worst first

**1. Unlike cells pass in parallel if their voltage is headed "Rated".** Paste this, and arrange 2 in parallel, in the tray's order:

    Serial,Capacity,Resistance,Rated
    L,3000,30,3.2
    N,2900,31,3.6

- Right: the pack is refused, as SPEC.md requires and as it is under "Nominal", or else the paste is. README.md says that the voltage comes from a column that's called nominal or rated, and that a lone voltage under some other name is refused.
- Seen: both cells become 3.6 V, and the pack runs for 1 h 10 min 48 s. The dialog's only hints are "3.6 V" and a grey "Not used: Rated". It's the same for "정격", "RatedV", "Vrated" and "NomV".

**2. A batch's first line can be dropped without a word.** In Add cells, paste a dead cell and then a good one, with no headings and with tabs between the values:

    SN001	<1 mAh	>200 mΩ
    SN002	3000 mAh	30 mΩ

- Right: the line is reported and nothing is added, by the ticket's "No line of a batch is dropped without a word". With the lines the other way round, the dialog does say "Line 2: “<1 mAh” isn't a capacity."
- Seen: "This adds 1 cell", with no warning. SN002 is added, and SN001 is never mentioned. It's the same for a first line of `CELL-01,CAP NG,IR NG` or `S001,용량 불량,저항 불량`.

**3. A time in seconds is taken for the serial number.** Paste this, and arrange it:

    Label,Discharge time (s),Capacity (mAh),DCIR (mΩ)
    KR-001,3601,3000,30
    KR-002,3555,2900,31

- Right: the cells are KR-001 and KR-002, or the paste is refused for having no serial number. Nobody can build a pack from a list of discharge times.
- Seen: the paste is accepted, and the placement list has the serial numbers 3555 and 3601. The dialog shows no serial numbers, and only says "Not used: Label".

**4. Some units that aren't understood are read as mAh.** Add `Serial,Capacity (As),Resistance` and `E,10800,30`.

- Right: 3000 mAh, or a refusal, since README.md says that a unit that isn't understood is refused.
- Seen: "This adds 1 cell: 10800 mAh". Under "용량(암페어시)", which is Korean for capacity in Ah, 3.1 becomes 3.1 mAh.

**5. A semicolon in a note gets a good CSV refused, for a wrong reason.** Add `Serial,Capacity,IR,Note` and `E,2900,30,"dented; retest"`.

- Right: E is added, as it is when the note is just `dented`. It's valid CSV, and the column isn't used.
- Seen: "Line 2: an unquoted cell contains a quote." Without the quotation marks, it's "Line 2: “retest” isn't a capacity."

**6. The downloaded list doesn't protect a serial number that looks like a date.** Place MAR12, DEC-01 and 007, and download the CSV.

- Right: each has an apostrophe, as README.md promises for one that a spreadsheet would change. `stet doc csv.Writer.for_people` says that MAR12 is read as a date. I had no spreadsheet to try.
- Seen: only 007 has one.

### For the owner to decide

These are known or may be meant, but could hurt.

- **Ditto marks hide a cell in Paste cells.** `Serial,Capacity,IR,Lot`, `E,2900,30,L7`, `F,2400,55,"` and `G,2500,40,"` give "2 cells", with no warning. Should it warn, as Add cells does?
- **A cell can get into the tray twice, or lose its rejection.** With 0017 in the tray, Add cells accepts 17. It also accepts the page's own downloaded list, as '0017. And if 0017 is rejected by hand, a paste that lists it as 17 lets Matched place it.
- **Edit the tray can undo another tab's correction.** Open it in two tabs. Change D from 2500 to 1500 mAh in one, and then change C in the other. D is 2500 again in both, and nothing says so.
- **Edit the tray clears the groups of a pack that has no cells,** even if nothing was edited, and the dialog doesn't say so. A mistyped bound, such as 25000, is enough to empty a pack, and correcting the bound doesn't put the cells back. Only Undo does.
- **Voltages are assumed without asking.** With no headings, a fourth column of 4.12 and 4.11 is taken as nominal. A blank under "Nominal" becomes 3.6 V, beside a cell of 3.2 V. Only the dialog's range shows either.
- **A rated capacity can be taken for the measured one.** Under `Serial,Rated capacity (mAh),DChgCap,IR`, cells that measure 2950 and 2100 both get their rated 3000, with "Not used: DChgCap".
- **A spreadsheet's last row, `Average,2950,30.5`, becomes a cell.**
- **"No swap to propose" can miss 5%,** which is more than the 3% that README.md gave. Take, in mAh and mΩ, A 2458 35, B 2876 56, C 2465 27, D 2903 54, E 2895 48, F 2877 31, G 2705 44, H 2897 55, I 2831 54, J 2932 43, K 3094 50 and L 2960 32. Arrange them in order, as 3 in series and 4 of those in parallel, at 11 A, a limit of 20 and the flat curve. Swapping C with G takes 42 min 24 s to 44 min 31 s.
- **Nesting by hand can make a pack that won't load.** At 160 deep it's drawn and saved, and the page then panics on a reload.
- **Undo stops after 100 steps,** which README.md didn't say.
- **A bound of 2,500 is refused** with "The least capacity has to be from 1 to 2,000,000 mAh", which doesn't say that the comma is the trouble. So is a load of 1,000.

## 2027-01-08, at 6807d5f

The code is the same as in the review above, so I looked elsewhere, and mostly at the swaps. Each case below was seen on the built page, in Chromium.

- **Swaps:** packs with one bad cell, strings from two lots, ties among 1,000 cells, and every single swap in 70 packs that had none left to propose.
- **Each cell's figures:** 120 packs, from 0.002 C to 20 C, against a separate model with finer steps. It named the same first cell, and agreed on mean loads to 1% and on stranded charge to 0.5% of a cell. Peak loads agreed to 2% for ordinary cells. For very unlike ones, the worst was 0.0065 A for 0.0092 A.
- **Matched:** 45 recipes of up to five levels and 1,000 cells. It took the right cells, and never gave less capacity than the tray's order.
- **The rest:** the keyboard, double clicks, edits during Play, the tables' pages, printing in dark mode and when scrolled, damaged storage, a file's encodings, and 13 odd serial numbers through Edit the tray. I found no bug there, and no proved rule broke.

### Bugs, worst first

**1. "No swap to propose" is said when one swap adds 23% or more.** Paste this, arrange 2 in parallel in the tray's order, and set the load to 6 A. Leave the limit at 0, the sloped curve and Use spares on.

    A 3000 30
    B 3000 200
    C 2500 30

- Right: swap B with the spare C. Doing so by hand takes the runtime from 44 min 49 s to 54 min 56 s, the stranded share from 25.3% to 0.1%, and the highest load from 1.74 C to 1.20 C. Replacing one bad cell is the plainest case of SPEC.md's "swaps that even out the groups".
- Seen: a tick, "No swap to propose", and "The search found none that adds 0.2% to the runtime."
- This is far beyond the miss of about 5% that README.md admits for 12 cells at 1 C. With five more pairs like A in series, which makes 12 cells at 1 C, the runtimes and the answer are the same. On the flat curve, the missed swap adds 39%, from 39 min 26 s to 54 min 58 s.

**2. Equally weak strings in parallel aren't mended, even with spares for them all.** Paste A, B, C and D, each of 2000 mAh and 30 mΩ. Arrange 2 in series and 2 of those in parallel, at 5 A, a limit of 0 and the sloped curve. Then add E, F, G and H, each of 3000 mAh and 30 mΩ.

- Right: four swaps take 48 min 00 s to 1 h 12 min 00 s, which is 50% more. Just A with E and B with F give 59 min 53 s. The first swap alone loses 1 min 41 s, but README.md judges swaps by what they add together, and promises "as many as it takes" for more than 12 equally weak groups.
- Seen: "No swap to propose". It's the same for 13 such strings with 26 such spares, where the spares would add 50% too.
- It needs no spares, and no exact ties. Two strings that each go 2000, 3000, 2000 and 3000 mAh get no proposal, though two swaps add 25%. Two strings of four, with eight spares, got none when each cell was up to 50 mAh off its lot's figure.

**3. An insulation resistance in MΩ is read as the cell's resistance in mΩ.** Paste this, and arrange it:

    Serial,Capacity (mAh),Insulation resistance (MΩ),Impedance
    E,2900,500,30
    F,2900,900,31

- Right: 30 and 31 mΩ, or a refusal. README.md says that a unit that isn't understood is refused, and 500 MΩ is far over the 100 Ω that a cell may have.
- Seen: the paste is accepted, and the placement list gives 500.0 and 900.0 mΩ. The dialog's only hints are that range and a grey "Not used: Impedance". Add cells reads "절연저항(MΩ)" and "IR (MΩ)" in the same way.

### For the owner to decide

- **A proposal can bring in a failed cell, and the placement list doesn't warn of it.** Put A 3000 30, B 2900 30 and C 3000 30 in series at 3 A, with the spare D 3050 1500. The page proposes B with D, for 3.4% more, and doesn't mention resistance. The 10.8 V pack then ends at 4.49 V. Discharge warns that D sags, but only after the swap. The placement list says "Calculated to run for 1 h 00 min 00 s at 3 A", with no such warning. Should swaps avoid a sag, and should the list carry the warning?
- **With no headings, an extra value shifts the rest.** In Add cells, `Cell 27 2900 30` is accepted as 27 mAh, 2900 mΩ and 30 V. A row number before a numeric serial number, as in 1, 240001, 3000 and 30, gives a cell of 240001 mAh. Only the dialog's ranges show it.
- **A double click on Reject by hand takes the rejection back.** The cell leaves the pack but ends as a spare, which swaps and Arrange may use again, and the notice goes.
