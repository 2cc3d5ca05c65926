import test_tabs { BrowserTab, css, open_tab, wait }
import ./helpers
import ./pack_file
import ./page_helpers {
  build_in_order, by_position, choose_file, choose_recipe, enter, findings, group_rows, open_uneven,
  open_uneven_to_ten, paste_into, reject, runtime, saved_pack, saved_project, unplaced,
}

with test_tabs

test "a batch joins the spares, is used by the swaps, and is one step for Undo" {
  set_time_limit(120s)
  tab = open_uneven_to_ten()
  tab.click("Add cells")
  expect tab.texts(css("dialog h2")) == ["Add cells to the tray"]
    and tab.value(css("textarea")) == ""
  tab.paste(css("textarea"), "E 2900 30\nF 2400 55")
  expect findings(tab) == [
    "This adds 2 cells: 2400 to 2900 mAh, 30 to 55 mΩ, 3.6 V",
    "The tray will then have 6 cells.",
    by_position,
  ]
  tab.click("Add these cells")
  added: List<Text> = ["Spares 3 cells", "D 2500 40.0", "E 2900 30.0", "F 2400 55.0"]
  expect unplaced(tab) == added and tab.count(css("dialog")) == 0
  expect saved_pack(tab) == "(C[BA])" and runtime(tab) == "48 min 00 s"
  wait(1s)
  expect tab.texts(css(".swaps li b")) == ["A", "E"]
    and tab.texts(css(".promise b")) == ["59 min 50 s"]
  tab.click("Undo")
  expect unplaced(tab) == ["Spares 1 cell", "D 2500 40.0"] and runtime(tab) == "48 min 00 s"
  tab.click("Redo")
  expect unplaced(tab) == added
}

test "a batch has its own headings, units and nominal voltage" {
  tab = open_uneven_to_ten()
  paste_into(tab, "Add cells", "Resistance (Ω),Serial,Capacity (Ah)\n0.025,G,3.1")
  tab.type("Nominal voltage (V)", "3.2")
  expect findings(tab)[0] == "This adds 1 cell: 3100 mAh, 25 mΩ, 3.2 V"
  tab.click("Add these cells")
  expect unplaced(tab) == ["Spares 2 cells", "D 2500 40.0", "G 3100 25.0"]
  expect saved_project(tab).bench.tray.values().map(cell => Int(cell.nominal))
    == [3600, 3600, 3600, 3600, 3200]
}

test "the bounds judge a batch, and the dialog only counts the new cells that they reject" {
  set_time_limit(120s)
  tab = open_uneven_to_ten()
  enter(tab, "Most resistance (mΩ)", "50")
  reject(tab, "D")
  paste_into(tab, "Add cells", "E 2900 50")
  expect findings(tab)[2..] == ["The bounds reject none of the new cells.", by_position]
  tab.paste(css("textarea"), "\nF 2400 50.5")
  expect findings(tab)[1..]
    == ["The tray will then have 6 cells.", "The bounds reject 1 of the new cells.", by_position]
  tab.click("Add these cells")
  expect unplaced(tab) == [
    "Spares 1 cell", "E 2900 50.0", "Rejects 3 cells", "B 3000 80.0", "over 50 mΩ", "D 2500 40.0",
    "by hand", "F 2400 50.5", "over 50 mΩ",
  ]
  expect saved_pack(tab) == "(C[A])" and not tab.screen().contains("left the pack")
}

test "a batch keeps the groups of a pack that has no cells, and doesn't open Arrange" {
  set_time_limit(120s)
  tab = open_uneven_to_ten()
  for serial in ["A", "B", "C"] { reject(tab, serial) }
  paste_into(tab, "Add cells", "E 2900 30")
  tab.click("Add these cells")
  expect saved_pack(tab) == "([])" and tab.count(css("dialog")) == 0
  expect unplaced(tab)[..4] == ["Spares 2 cells", "D 2500 40.0", "E 2900 30.0", "Rejects 3 cells"]
}

test "nothing is added from a batch that has a problem, or no cells" {
  set_time_limit(120s)
  tab = open_uneven_to_ten()
  reject(tab, "D")
  before = saved_project(tab)
  cases: List<(Text, Text)> = [
    ("", "No cells yet."),
    ("Serial,Capacity,Resistance", "No cells yet."),
    ("E 2900 30\nF lots 55", "Line 2: “lots” isn't a capacity."),
    ("E 2900 30\nA 2000 20", "Line 2: A is already in the tray."),
    ("d 3500 20\nE 2900 30", "Line 1: d is already in the tray, as D."),
  ]
  tab.click("Add cells")
  for (lines, said) in cases {
    tab.type(css("textarea"), lines)
    expect findings(tab) == [said] and tab.is_disabled("Add these cells")
    tab.press_in("Nominal voltage (V)", "enter")
    expect saved_project(tab).is_same(before)
  }
}

test "a cell that ditto marks would hide isn't left out without a word" {
  tab = open_uneven()
  paste_into(tab, "Add cells", "Serial,Capacity,IR,Lot\nE,2900,30,L7\nF,2400,55,\"\nG,2500,40,\"")
  expect findings(tab)[1..] == [
    "The tray will then have 6 cells.",
    "The serial number comes from “Serial”, the capacity from “Capacity” and the resistance from “IR”. The nominal voltage is the typed one.",
    "Not used: Lot",
    "Quotation marks join lines 3 to 4, so a cell on one of them may be left out.",
  ]
}

test "a batch's bare voltage is asked about" {
  tab = open_uneven_to_ten()
  paste_into(tab, "Add cells", "Serial,Capacity,Resistance,Voltage\nH,2800,35,4.12")
  expect tab.texts(css(".question legend")) == ["Is “Voltage” nominal or measured?"]
  expect tab.is_disabled("Add these cells")
  tab.click("Measured")
  tab.click("Add these cells")
  expect saved_project(tab).bench.tray["H"]
    == Cell { capacity: 2_800_000, resistance: 35_000, nominal: 3600 }
}

test "batches keep their order after a reload or in a file, and Arrange follows it" {
  set_time_limit(120s)
  (mine, theirs) = (open_uneven_to_ten(), open_tab("/", browser: "colleague"))
  for batch in ["F 2400 55", "E 2900 30"] {
    paste_into(mine, "Add cells", batch)
    mine.click("Add these cells")
  }

  mine.click("Save to a file")
  choose_file(theirs, mine.downloads()[0].text())
  mine.reload()
  for tab in [mine, theirs] {
    tab.click("Edit the tray")
    expect tab.value(css("textarea")).lines()[1..].map(line => Text(line.cut('\t').0))
      == ["A", "B", "C", "D", "F", "E"]
    tab.click("Cancel")
    tab.click("Arrange")
    choose_recipe(tab, (2, "parallel"), (3, "series"))
    build_in_order(tab)
    tab.click("Groups")
    expect saved_pack(tab) == "([AB][CD][FE])" and group_rows(tab)[3].starts_with("S3 3.6 5300 ")
  }
}

test "an open dialog follows what another tab adds, and loses none of it" {
  set_time_limit(120s)
  (first, second) = (open_uneven(), open_tab("/"))
  paste_into(first, "Add cells", "E 2900 30")
  paste_into(second, "Add cells", "e 3100 25")
  second.click("Add these cells")
  expect findings(first) == ["Line 1: E is already in the tray, as e."]
    and first.is_disabled("Add these cells")
  first.type(css("textarea"), "F 2400 55")
  expect findings(first)[1] == "The tray will then have 6 cells."
  first.click("Add these cells")
  expect unplaced(second) == ["Spares 3 cells", "D 2500 40.0", "e 3100 25.0", "F 2400 55.0"]
}

test "the largest batch fills the tray, whose file still opens" {
  set_time_limit(5m)
  tab = open_uneven()
  paste_into(
    tab,
    "Add cells",
    List.filled_by(996, index => "K{index} {2000 + index} 30").join("\n"),
  )
  expect findings(tab)[1] == "The tray will then have 1,000 cells."
  tab.click("Add these cells")
  expect unplaced(tab)[..3] == ["Spares 997 cells", "D 2500 40.0", "K0 2000 30.0"]
  tab.click("Save to a file")
  expect pack_file.read(tab.downloads()[0].text()).is_same(saved_project(tab))
  paste_into(tab, "Add cells", "E 2900 30")
  expect findings(tab) == ["The tray would then have 1,001 cells, and a tray holds up to 1,000."]
  expect tab.is_disabled("Add these cells")
}

test "a rated capacity isn't taken for the measured one" {
  set_time_limit(120s)
  tab = open_uneven()
  rated = each("Rated capacity", "정격용량", "Nominal capacity")
  lines = "Serial,{rated},Measured,IR\nE,3000,2950,30\nF,3000,2100,30"
  paste_into(tab, "Add cells", lines)
  expect tab.is_disabled("Add these cells")
  expect findings(tab) == [
    "“{rated}” is a rating, and the measured capacity is needed. Head its column “Measured capacity”.",
  ]
  tab.type(css("textarea"), lines.replace("Measured", "Measured capacity"))
  expect findings(tab).has("Not used: {rated}")
  tab.click("Add these cells")
  expect saved_project(tab).bench.tray.values()[4..]
    == helpers.tray_of([("E", 2950, 30, 3600), ("F", 2100, 30, 3600)]).values()
}

test "the dialog names the heading that it read for each value" {
  tab = open_uneven()
  paste_into(tab, "Add cells", "Barcode,DCIR (mΩ),Capacity (Ah),Lot\nE,30,2.9,L7")
  expect findings(tab) == [
    "This adds 1 cell: 2900 mAh, 30 mΩ, 3.6 V",
    "The tray will then have 5 cells.",
    "The serial number comes from “Barcode”, the capacity from “Capacity (Ah)” and the resistance from “DCIR (mΩ)”. The nominal voltage is the typed one.",
    "Not used: Lot",
  ]
}

test "the dialog says where the voltage comes from, and how many cells get the typed one" {
  set_time_limit(120s)
  tab = open_uneven()
  cases: List<(Text, Text)> = [
    ("ID,mAh,IR,Rated\nE,2900,30,3.6", "comes from “Rated”."),
    (
      "ID,mAh,IR,Rated\nE,2900,30,3.2\nF,2900,30,",
      "comes from “Rated”, but is the typed one for 1 cell.",
    ),
    ("ID,mAh,IR,Rated\nE,2900,30,3000", "comes from “Rated”."),
    ("E 2900 30 3.2", "comes from column 4."),
    (
      "E 2900 30 3.2\nF 2900 30\nG 2900 30",
      "comes from column 4, but is the typed one for 2 cells.",
    ),
  ]
  tab.click("Add cells")
  for (lines, said) in cases {
    tab.type(css("textarea"), lines)
    expect findings(tab).filter_map(line => line.cut_text(". The nominal voltage ").1) == [said]
  }
}

test "a dead cell on the first line is reported, and isn't taken for headings" {
  set_time_limit(120s)
  tab = open_uneven()
  (opener, button) = each(("Add cells", "Add these cells"), ("Paste cells", "Use these cells"))
  tab.click(opener)
  for first in ["SN001,<1 mAh,>200 mΩ", "CELL-01,CAP NG,IR NG", "S001,용량 불량,저항 불량"] {
    tab.type(css("textarea"), "{first}\nSN002,3000 mAh,30 mΩ")
    expect findings(tab) == [
      "Line 1: “{first.cut(',').0}” looks like a cell with no readable measurements. If it's a heading, take the digits out of it.",
    ]
    expect tab.is_disabled(button)
  }

  tab.type(css("textarea"), "Serial,Capacity,DCIR at 50%\nSN002,3000 mAh,30 mΩ")
  tab.click(button)
  expect saved_project(tab).bench.tray.keys().last() == "SN002"
}
