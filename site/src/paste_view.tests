import test_tabs { BrowserTab, css, open_tab, wait }
import ./helpers
import ./pack_file
import ./page_helpers {
  build_in_order, by_own_headings, by_position, choose_file, choose_recipe, enter, figure, findings,
  group_rows, open_uneven, open_uneven_to_ten, paste_into, reject, runtime, saved_pack,
  saved_project, unplaced, verdict,
}

with test_tabs

const tester_export =
  "Serial\tCapacity (mAh)\tIR (mΩ)\tVoltage (V)\nA1\t4950\t18.2\t3.652\nA2\t4910\t18.9\t3.649"

const lfp_and_nmc = "바코드\t용량\t저항\t전압(V)\nL1\t3000\t20\t3.2\nN1\t3000\t20\t3.6"

fn use_two_in_parallel(tab: BrowserTab) {
  tab.click("Use these cells")
  tab.click("In the tray's order")
  tab.type("Wiring at level 1", "parallel")
  tab.click("Build the pack")
}

fn is_unanswered(tab: BrowserTab) -> Bool {
  not tab.is_checked("Nominal")
    and not tab.is_checked("Measured")
    and tab.is_disabled("Use these cells")
}

// What the dialog says that it has read.

test "the dialog names the heading that it read for each value" {
  tab = open_uneven()
  paste_into(tab, "Add cells", "Barcode,DCIR (mΩ),Capacity (Ah),Lot\nE,30,2.9,L7")
  expect findings(tab) == [
    "This adds 1 cell: 2900 mAh, 30 mΩ, 3.6 V",
    "The tray will then have 5 cells.",
    "The serial number comes from “Barcode”, the capacity from “Capacity (Ah)” and the resistance from “DCIR (mΩ)”. The nominal voltage is the typed one.",
    "Not used: Lot",
  ]
}

test "the dialog says where the voltage comes from, and how many cells get the typed one" {
  set_time_limit(120s)
  tab = open_uneven()
  cases: List<(Text, Text)> = [
    ("ID,mAh,IR,Rated\nE,2900,30,3.6", "comes from “Rated”."),
    (
      "ID,mAh,IR,Rated\nE,2900,30,3.2\nF,2900,30,",
      "comes from “Rated”, but is the typed one for 1 cell.",
    ),
    ("ID,mAh,IR,Rated\nE,2900,30,3000", "comes from “Rated”."),
    ("E 2900 30 3.2", "comes from column 4."),
    (
      "E 2900 30 3.2\nF 2900 30\nG 2900 30",
      "comes from column 4, but is the typed one for 2 cells.",
    ),
  ]
  tab.click("Add cells")
  for (lines, said) in cases {
    tab.type(css("textarea"), lines)
    expect findings(tab).filter_map(line => line.cut_text(". The nominal voltage ").1) == [said]
  }
}

test "a rated capacity isn't taken for the measured one" {
  set_time_limit(120s)
  tab = open_uneven()
  rated = each("Rated capacity", "정격용량", "Nominal capacity")
  lines = "Serial,{rated},Measured,IR\nE,3000,2950,30\nF,3000,2100,30"
  paste_into(tab, "Add cells", lines)
  expect tab.is_disabled("Add these cells")
  expect findings(tab) == [
    "“{rated}” is a rating, and the measured capacity is needed. Head its column “Measured capacity”.",
  ]
  tab.type(css("textarea"), lines.replace("Measured", "Measured capacity"))
  expect findings(tab).has("Not used: {rated}")
  tab.click("Add these cells")
  expect saved_project(tab).bench.tray.values()[4..]
    == helpers.tray_of([("E", 2950, 30, 3600), ("F", 2100, 30, 3600)]).values()
}

test "a unit that isn't understood is refused, with the ones that are" {
  tab = open_uneven()
  paste_into(tab, "Add cells", "Serial,Capacity,Resistance (kΩ)\nE,2900,30")
  expect findings(tab)
    == ["The unit in “Resistance (kΩ)” isn't understood. Give the resistance in µΩ or mΩ or Ω."]
  expect tab.is_disabled("Add these cells")
}

test "five problems are listed and the rest are counted, and the headings are still named" {
  tab = open_uneven()
  lines = List.filled_by(7, index => "E{index + 1},x,30")
  paste_into(tab, "Add cells", "Serial,Capacity,IR\n{lines.join("\n")}")
  expect findings(tab)[..5] == List.filled_by(5, index => "Line {index + 2}: “x” isn't a capacity.")
  expect findings(tab)[5..] == [
    "And 2 more.",
    "The serial number comes from “Serial”, the capacity from “Capacity” and the resistance from “IR”. The nominal voltage is the typed one.",
  ]
  expect tab.is_disabled("Add these cells")
}

test "a dead cell on the first line is reported, and isn't taken for headings" {
  set_time_limit(120s)
  tab = open_uneven()
  (opener, button) = each(("Add cells", "Add these cells"), ("Paste cells", "Use these cells"))
  tab.click(opener)
  for first in ["SN001,<1 mAh,>200 mΩ", "CELL-01,CAP NG,IR NG", "S001,용량 불량,저항 불량"] {
    tab.type(css("textarea"), "{first}\nSN002,3000 mAh,30 mΩ")
    expect findings(tab) == [
      "Line 1: “{first.cut(',').0}” looks like a cell with no readable measurements. If it's a heading, take the digits out of it.",
    ]
    expect tab.is_disabled(button)
  }

  tab.type(css("textarea"), "Serial,Capacity,DCIR at 50%\nSN002,3000 mAh,30 mΩ")
  tab.click(button)
  expect saved_project(tab).bench.tray.keys().last() == "SN002"
}

test "a tray warns of lines that quotation marks have joined, and can still be used" {
  set_time_limit(120s)
  tab = open_uneven()
  tab.click(each("Paste cells", "Edit the tray"))
  tab.type(css("textarea"), "Serial,Capacity,IR,Lot\nE,2900,30,L7\nF,2400,55,\"\nG,2500,40,\"")
  expect tab.texts(css(".findings b")) == ["2 cells:"]
  expect tab.texts(css(".findings .warning"))
    == ["Quotation marks join lines 3 to 4, so a cell on one of them may be left out."]
  tab.click("Use these cells")
  expect saved_project(tab).bench.tray.keys() == ["E", "F"]
}

test "a cell that ditto marks would hide isn't left out without a word" {
  tab = open_uneven()
  paste_into(tab, "Add cells", "Serial,Capacity,IR,Lot\nE,2900,30,L7\nF,2400,55,\"\nG,2500,40,\"")
  expect findings(tab)[1..] == [
    "The tray will then have 6 cells.",
    "The serial number comes from “Serial”, the capacity from “Capacity” and the resistance from “IR”. The nominal voltage is the typed one.",
    "Not used: Lot",
    "Quotation marks join lines 3 to 4, so a cell on one of them may be left out.",
  ]
}

// The nominal voltage, and the question about it.

test "cells that are rated at different voltages are refused in parallel" {
  set_time_limit(120s)
  tab = open_uneven()
  heading = each("Rated", "정격", "RatedV", "Vrated", "NomV")
  paste_into(
    tab,
    "Paste cells",
    "Serial,Capacity,Resistance,{heading}\nL,3000,30,3.2\nN,2900,31,3.6",
  )
  expect findings(tab)[0] == "2 cells: 2900 to 3000 mAh, 30 to 31 mΩ, 3.2 to 3.6 V"
  expect tab.count(css(".question")) == 0
  use_two_in_parallel(tab)
  expect verdict(tab)[..2]
    == ["This pack is refused", "Pack has 3.2 V (L) in parallel with 3.6 V (N)."]
  expect tab.count(css(".figures")) == 0
}

test "like cells aren't refused for the voltages that a tester measured" {
  tab = open_uneven()
  tab.type("Voltage curve", "Sloped, like NMC")
  paste_into(tab, "Paste cells", tester_export)
  expect tab.is_disabled("Use these cells")
  expect tab.texts(css(".question legend")) == ["Is “Voltage (V)” nominal or measured?"]
  expect not tab.is_checked("Nominal") and not tab.is_checked("Measured")
  tab.click("Measured")
  expect tab.texts(css(".question p"))
    == ["Every cell gets the nominal voltage that's typed above."]
  expect findings(tab)[..3] == [
    "2 cells: 4910 to 4950 mAh, 18.2 to 18.9 mΩ, 3.6 V",
    "The serial number comes from “Serial”, the capacity from “Capacity (mAh)” and the resistance from “IR (mΩ)”. The nominal voltage is the typed one.",
    "Not used: Voltage (V)",
  ]
  use_two_in_parallel(tab)
  expect verdict(tab)[0] == "A1 ends the discharge"
  expect figure(tab, "Runtime") == ["1 h 58 min 19 s", "at 5 A"]
}

test "a plain voltage that's said to be nominal refuses unlike cells, and is asked about next time" {
  tab = open_uneven()
  paste_into(tab, "Paste cells", lfp_and_nmc)
  tab.press_in("Nominal voltage (V)", "enter")
  expect is_unanswered(tab) and saved_pack(tab) == "(C[BA])"
  tab.click("Measured")
  tab.click("Nominal")
  expect tab.count(css(".question p")) == 0
  use_two_in_parallel(tab)
  expect verdict(tab)[..2]
    == ["This pack is refused", "Pack has 3.2 V (L1) in parallel with 3.6 V (N1)."]
  paste_into(tab, "Paste cells", lfp_and_nmc)
  expect is_unanswered(tab)
}

test "a batch's plain voltage is asked about" {
  tab = open_uneven_to_ten()
  paste_into(tab, "Add cells", "Serial,Capacity,Resistance,Voltage\nH,2800,35,4.12")
  expect tab.texts(css(".question legend")) == ["Is “Voltage” nominal or measured?"]
  expect tab.is_disabled("Add these cells")
  tab.click("Measured")
  tab.click("Add these cells")
  expect saved_project(tab).bench.tray["H"]
    == Cell { capacity: 2_800_000, resistance: 35_000, nominal: 3600 }
}

test "an answer outlasts a change to the cells, but not one to its heading" {
  tab = open_uneven()
  answer = each("Nominal", "Measured")
  paste_into(tab, "Paste cells", tester_export)
  tab.click(answer)
  tab.paste(css("textarea"), "\nA3\t4900\t18\t3.65")
  expect tab.is_checked(answer) and tab.texts(css(".findings b")) == ["3 cells:"]
  for heading in ["V", "Voltage (V)"] {
    tab.press_in(css("textarea"), "control+a")
    tab.paste(css("textarea"), tester_export.replace("Voltage (V)", heading))
    expect tab.texts(css(".question legend")) == ["Is “{heading}” nominal or measured?"]
    expect is_unanswered(tab)
  }
}

test "nothing is asked beside a nominal column, or when the tray is edited" {
  tab = open_uneven()
  paste_into(
    tab,
    "Paste cells",
    "Serial\tCapacity\tIR\tVoltage\tNominal (V)\nL1\t3000\t20\t3.30\t3.2",
  )
  expect tab.count(css(".question")) == 0
  expect findings(tab)[..3] == [
    "1 cell: 3000 mAh, 20 mΩ, 3.2 V",
    "The serial number comes from “Serial”, the capacity from “Capacity” and the resistance from “IR”. The nominal voltage comes from “Nominal (V)”.",
    "Not used: Voltage",
  ]
  tab.click("Use these cells")
  tab.click("Build the pack")
  tab.click("Edit the tray")
  expect tab.count(css(".question")) == 0 and tab.is_enabled("Use these cells")
  expect findings(tab) == ["1 cell: 3000 mAh, 20 mΩ, 3.2 V", by_own_headings]
}

// Paste cells and Edit the tray.

test "a tray that lists a cell twice isn't accepted, and Cancel changes nothing" {
  tab = open_uneven()
  paste_into(tab, "Paste cells", "P 3000 30\nQ 3000 30\nP 2900 31")
  expect findings(tab) == ["Line 3: P is already on line 1."]
  expect tab.is_disabled("Use these cells")
  enter(tab, "Nominal voltage (V)", "3.7")
  tab.click("Cancel")
  expect saved_pack(tab) == "(C[BA])" and tab.is_disabled("Undo")
}

test "a corrected measurement keeps the outline, and changes the answer" {
  tab = open_uneven()
  tab.click("Edit the tray")
  tab.type(css("textarea"), tab.value(css("textarea")).replace("6000", "1000"))
  tab.click("Use these cells")
  expect saved_pack(tab) == "(C[BA])" and tab.count(css("dialog")) == 0
  expect verdict(tab)[0] == "C ends the discharge"
}

test "a tray whose lines are only reordered takes the new order, and Undo takes that back" {
  tab = open_uneven()
  paste_into(tab, "Paste cells", "D 2500 40\nC 6000 10\nB 3000 80\nA 2000 20")
  tab.click("Use these cells")
  expect saved_project(tab).bench.tray.keys() == ["D", "C", "B", "A"]
  tab.click("Arrange")
  build_in_order(tab)
  expect saved_pack(tab) == "([DC][BA])"
  for _ in 0..2 { tab.click("Undo") }
  tab.click("Arrange")
  build_in_order(tab)
  expect saved_pack(tab) == "([AB][CD])"
}

test "a cell that's listed again in small letters keeps its place" {
  tab = open_uneven()
  paste_into(tab, "Paste cells", "a 2000 20\nB 3000 80\nC 6000 10\nD 2500 40")
  expect findings(tab) == ["4 cells: 2000 to 6000 mAh, 10 to 80 mΩ, 3.6 V", by_position]
  tab.click("Use these cells")
  expect saved_pack(tab) == "(C[Ba])"
}

// Add cells.

test "a batch joins the spares, is used by the swaps, and is one step for Undo" {
  set_time_limit(120s)
  tab = open_uneven_to_ten()
  tab.click("Add cells")
  expect tab.texts(css("dialog h2")) == ["Add cells to the tray"]
    and tab.value(css("textarea")) == ""
  tab.paste(css("textarea"), "E 2900 30\nF 2400 55")
  expect findings(tab) == [
    "This adds 2 cells: 2400 to 2900 mAh, 30 to 55 mΩ, 3.6 V",
    "The tray will then have 6 cells.",
    by_position,
  ]
  tab.click("Add these cells")
  added: List<Text> = ["Spares 3 cells", "D 2500 40.0", "E 2900 30.0", "F 2400 55.0"]
  expect unplaced(tab) == added and tab.count(css("dialog")) == 0
  expect saved_pack(tab) == "(C[BA])" and runtime(tab) == "48 min 00 s"
  wait(1s)
  expect tab.texts(css(".swaps li b")) == ["A", "E"]
    and tab.texts(css(".promise b")) == ["59 min 50 s"]
  tab.click("Undo")
  expect unplaced(tab) == ["Spares 1 cell", "D 2500 40.0"] and runtime(tab) == "48 min 00 s"
  tab.click("Redo")
  expect unplaced(tab) == added
}

test "a batch has its own headings, units and nominal voltage" {
  tab = open_uneven_to_ten()
  paste_into(tab, "Add cells", "Resistance (Ω),Serial,Capacity (Ah)\n0.025,G,3.1")
  tab.type("Nominal voltage (V)", "3.2")
  expect findings(tab)[0] == "This adds 1 cell: 3100 mAh, 25 mΩ, 3.2 V"
  tab.click("Add these cells")
  expect unplaced(tab) == ["Spares 2 cells", "D 2500 40.0", "G 3100 25.0"]
  expect saved_project(tab).bench.tray.values().map(cell => Int(cell.nominal))
    == [3600, 3600, 3600, 3600, 3200]
}

test "the bounds judge a batch, and the dialog only counts the new cells that they reject" {
  set_time_limit(120s)
  tab = open_uneven_to_ten()
  enter(tab, "Most resistance (mΩ)", "50")
  reject(tab, "D")
  paste_into(tab, "Add cells", "E 2900 50")
  expect findings(tab)[2..] == ["The bounds reject none of the new cells.", by_position]
  tab.paste(css("textarea"), "\nF 2400 50.5")
  expect findings(tab)[1..]
    == ["The tray will then have 6 cells.", "The bounds reject 1 of the new cells.", by_position]
  tab.click("Add these cells")
  expect unplaced(tab) == [
    "Spares 1 cell", "E 2900 50.0", "Rejects 3 cells", "B 3000 80.0", "over 50 mΩ", "D 2500 40.0",
    "by hand", "F 2400 50.5", "over 50 mΩ",
  ]
  expect saved_pack(tab) == "(C[A])" and not tab.screen().contains("left the pack")
}

test "nothing is added from a batch that has a problem, or no cells" {
  set_time_limit(120s)
  tab = open_uneven_to_ten()
  reject(tab, "D")
  before = saved_project(tab)
  cases: List<(Text, Text)> = [
    ("", "No cells yet."),
    ("Serial,Capacity,Resistance", "No cells yet."),
    ("E 2900 30\nF lots 55", "Line 2: “lots” isn't a capacity."),
    ("E 2900 30\nA 2000 20", "Line 2: A is already in the tray."),
    ("d 3500 20\nE 2900 30", "Line 1: d is already in the tray, as D."),
  ]
  tab.click("Add cells")
  for (lines, said) in cases {
    tab.type(css("textarea"), lines)
    expect findings(tab) == [said] and tab.is_disabled("Add these cells")
    tab.press_in("Nominal voltage (V)", "enter")
    expect saved_project(tab).is_same(before)
  }
}

test "batches keep their order after a reload or in a file, and Arrange follows it" {
  set_time_limit(120s)
  (mine, theirs) = (open_uneven_to_ten(), open_tab("/", browser: "colleague"))
  for batch in ["F 2400 55", "E 2900 30"] {
    paste_into(mine, "Add cells", batch)
    mine.click("Add these cells")
  }

  mine.click("Save to a file")
  choose_file(theirs, mine.downloads()[0].text())
  mine.reload()
  for tab in [mine, theirs] {
    tab.click("Edit the tray")
    expect tab.value(css("textarea")).lines()[1..].map(line => Text(line.cut('\t').0))
      == ["A", "B", "C", "D", "F", "E"]
    tab.click("Cancel")
    tab.click("Arrange")
    choose_recipe(tab, (2, "parallel"), (3, "series"))
    build_in_order(tab)
    tab.click("Groups")
    expect saved_pack(tab) == "([AB][CD][FE])" and group_rows(tab)[3].starts_with("S3 3.6 5300 ")
  }
}

test "an open dialog follows what another tab adds, and loses none of it" {
  set_time_limit(120s)
  (first, second) = (open_uneven(), open_tab("/"))
  paste_into(first, "Add cells", "E 2900 30")
  paste_into(second, "Add cells", "e 3100 25")
  second.click("Add these cells")
  expect findings(first) == ["Line 1: E is already in the tray, as e."]
    and first.is_disabled("Add these cells")
  first.type(css("textarea"), "F 2400 55")
  expect findings(first)[1] == "The tray will then have 6 cells."
  first.click("Add these cells")
  expect unplaced(second) == ["Spares 3 cells", "D 2500 40.0", "e 3100 25.0", "F 2400 55.0"]
}

test "the largest batch fills the tray, whose file still opens" {
  set_time_limit(5m)
  tab = open_uneven()
  paste_into(
    tab,
    "Add cells",
    List.filled_by(996, index => "K{index} {2000 + index} 30").join("\n"),
  )
  expect findings(tab)[1] == "The tray will then have 1,000 cells."
  tab.click("Add these cells")
  expect unplaced(tab)[..3] == ["Spares 997 cells", "D 2500 40.0", "K0 2000 30.0"]
  tab.click("Save to a file")
  expect pack_file.read(tab.downloads()[0].text()).is_same(saved_project(tab))
  paste_into(tab, "Add cells", "E 2900 30")
  expect findings(tab) == ["The tray would then have 1,001 cells, and a tray holds up to 1,000."]
  expect tab.is_disabled("Add these cells")
}

// Closing the dialog.

test "Escape closes the tray's dialog at once if nothing was entered, and otherwise asks" {
  tab = open_uneven()
  opener = each("Paste cells", "Edit the tray", "Add cells")
  tab.click(opener)
  tab.press("escape")
  expect tab.count(css("dialog")) == 0

  tab.click(opener)
  entered = tab.value(css("textarea")) + "P 3000 30"
  tab.type(css("textarea"), entered)
  for _ in 0..4 { tab.press("escape") }
  expect tab.value(css("textarea")) == entered
  tab.press("escape")
  tab.click("Discard")
  expect tab.count(css("dialog")) == 0 and tab.is_disabled("Undo")
}
