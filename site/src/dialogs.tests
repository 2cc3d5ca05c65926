import test_tabs { BrowserTab, css }
import ./page_helpers {
  build_in_order, by_own_headings, by_position, enter, figure, findings, open_uneven, paste_into,
  saved_pack, saved_project, verdict,
}

with test_tabs

test "a new tray is pasted, arranged and discharged" {
  tab = open_uneven()
  tab.click("Paste cells")
  expect tab.is_disabled("Use these cells")
  tab.type(
    css("textarea"),
    "ID\tCapacity\tDCIR\tLot\nP\t2.5\t30\t7\nQ\t3\t28.5\t7\nR\t4\t31\t7\nS\t3\t30\t7\nT\t3\t30\t8",
  )
  tab.type("Capacity is in", "Ah")
  tab.type("Nominal voltage (V)", "3.2")
  expect findings(tab) == [
    "5 cells: 2500 to 4000 mAh, 28.5 to 31 mΩ, 3.2 V",
    "The serial number comes from “ID”, the capacity from “Capacity” and the resistance from “DCIR”. The nominal voltage is the typed one.",
    "Not used: Lot",
    "This takes 4 cells off the tray. Any that are still listed keep their places.",
  ]
  tab.click("Use these cells")
  expect tab.texts(css(".tally")) == ["That uses 4 cells, and leaves 1 spare."]
  tab.click("Remove the last")
  tab.type("Count at level 1", "3")
  tab.type("Wiring at level 1", "series")
  build_in_order(tab)
  expect saved_pack(tab) == "(PQR)"
  expect figure(tab, "Runtime") == ["30 min 00 s", "at 5 A"]
  expect figure(tab, "Delivered") == ["2.50 Ah", "at a nominal 9.6 V"]
}

test "a tray that lists a cell twice isn't accepted, and Cancel changes nothing" {
  tab = open_uneven()
  paste_into(tab, "Paste cells", "P 3000 30\nQ 3000 30\nP 2900 31")
  expect findings(tab) == ["Line 3: P is already on line 1."]
  expect tab.is_disabled("Use these cells")
  enter(tab, "Nominal voltage (V)", "3.7")
  tab.click("Cancel")
  expect saved_pack(tab) == "(C[BA])" and tab.is_disabled("Undo")
}

test "a corrected measurement keeps the outline, and changes the answer" {
  tab = open_uneven()
  tab.click("Edit the tray")
  tab.type(css("textarea"), tab.value(css("textarea")).replace("6000", "1000"))
  tab.click("Use these cells")
  expect saved_pack(tab) == "(C[BA])" and tab.count(css("dialog")) == 0
  expect verdict(tab)[0] == "C ends the discharge"
}

test "a correction that rejects every placed cell keeps their groups, and doesn't open Arrange" {
  tab = open_uneven()
  enter(tab, "Most resistance (mΩ)", "80")
  paste_into(tab, "Paste cells", "A 2000 90\nB 3000 90\nC 6000 90\nD 2500 40")
  expect tab.is_visible("The bounds reject 3 cells.")
  tab.click("Use these cells")
  expect saved_pack(tab) == "([])" and tab.count(css("dialog")) == 0
  expect tab.is_visible("3 cells are rejected, and have left the pack: A, B, C.")
}

test "a tray whose lines are only reordered takes the new order, and Undo takes that back" {
  tab = open_uneven()
  paste_into(tab, "Paste cells", "D 2500 40\nC 6000 10\nB 3000 80\nA 2000 20")
  tab.click("Use these cells")
  expect saved_project(tab).bench.tray.keys() == ["D", "C", "B", "A"]
  tab.click("Arrange")
  build_in_order(tab)
  expect saved_pack(tab) == "([DC][BA])"
  for _ in 0..2 { tab.click("Undo") }
  tab.click("Arrange")
  build_in_order(tab)
  expect saved_pack(tab) == "([AB][CD])"
}

test "a cell that's listed again in small letters keeps its place" {
  tab = open_uneven()
  paste_into(tab, "Paste cells", "a 2000 20\nB 3000 80\nC 6000 10\nD 2500 40")
  expect findings(tab) == ["4 cells: 2000 to 6000 mAh, 10 to 80 mΩ, 3.6 V", by_position]
  tab.click("Use these cells")
  expect saved_pack(tab) == "(C[Ba])"
}

test "Escape doesn't throw away measurements that were typed" {
  tab = open_uneven()
  paste_into(tab, "Paste cells", "P 3000 30")
  tab.press("escape")
  expect tab.count(css("textarea")) == 1
}

test "Escape closes the tray's dialog at once if nothing was entered, and otherwise asks" {
  tab = open_uneven()
  opener = each("Paste cells", "Edit the tray", "Add cells")
  tab.click(opener)
  tab.press("escape")
  expect tab.count(css("dialog")) == 0

  tab.click(opener)
  entered = tab.value(css("textarea")) + "P 3000 30"
  tab.type(css("textarea"), entered)
  for _ in 0..4 { tab.press("escape") }
  expect tab.value(css("textarea")) == entered
  tab.press("escape")
  tab.click("Discard")
  expect tab.count(css("dialog")) == 0 and tab.is_disabled("Undo")
}

test "a recipe that's half filled, or too large, can't be built" {
  tab = open_uneven()
  tab.click("Arrange")
  tab.click("Add a level")
  expect tab.texts(css(".tally")) == ["That needs 8 cells, and the tray has 4."]
  expect tab.is_disabled("Build the pack")
  enter(tab, "Count at level 3", "")
  expect tab.texts(css(".tally")) == ["Give each level a count from 1 to 1,000."]
  expect saved_pack(tab) == "(C[BA])"
}

test "a new tray that isn't arranged leaves an empty pack that says what to do" {
  tab = open_uneven()
  paste_into(tab, "Paste cells", "P 3000 30")
  tab.click("Use these cells")
  tab.click("Cancel")
  expect verdict(tab)[0] == "The pack has no cells yet"
}

const tester_export =
  "Serial\tCapacity (mAh)\tIR (mΩ)\tVoltage (V)\nA1\t4950\t18.2\t3.652\nA2\t4910\t18.9\t3.649"

fn use_two_in_parallel(tab: BrowserTab) {
  tab.click("Use these cells")
  tab.click("In the tray's order")
  tab.type("Wiring at level 1", "parallel")
  tab.click("Build the pack")
}

test "like cells aren't refused for the voltages that a tester measured" {
  tab = open_uneven()
  tab.type("Voltage curve", "Sloped, like NMC")
  paste_into(tab, "Paste cells", tester_export)
  expect tab.is_disabled("Use these cells")
  expect tab.texts(css(".question legend")) == ["Is “Voltage (V)” nominal or measured?"]
  expect not tab.is_checked("Nominal") and not tab.is_checked("Measured")
  tab.click("Measured")
  expect tab.texts(css(".question p"))
    == ["Every cell gets the nominal voltage that's typed above."]
  expect findings(tab)[..3] == [
    "2 cells: 4910 to 4950 mAh, 18.2 to 18.9 mΩ, 3.6 V",
    "The serial number comes from “Serial”, the capacity from “Capacity (mAh)” and the resistance from “IR (mΩ)”. The nominal voltage is the typed one.",
    "Not used: Voltage (V)",
  ]
  use_two_in_parallel(tab)
  expect verdict(tab)[0] == "A1 ends the discharge"
  expect figure(tab, "Runtime") == ["1 h 58 min 19 s", "at 5 A"]
}

const lfp_and_nmc = "바코드\t용량\t저항\t전압(V)\nL1\t3000\t20\t3.2\nN1\t3000\t20\t3.6"

fn is_unanswered(tab: BrowserTab) -> Bool {
  not tab.is_checked("Nominal")
    and not tab.is_checked("Measured")
    and tab.is_disabled("Use these cells")
}

test "a bare voltage that's said to be nominal refuses unlike cells, and is asked about next time" {
  tab = open_uneven()
  paste_into(tab, "Paste cells", lfp_and_nmc)
  tab.press_in("Nominal voltage (V)", "enter")
  expect is_unanswered(tab) and saved_pack(tab) == "(C[BA])"
  tab.click("Measured")
  tab.click("Nominal")
  expect tab.count(css(".question p")) == 0
  use_two_in_parallel(tab)
  expect verdict(tab)[..2]
    == ["This pack is refused", "Pack has 3.2 V (L1) in parallel with 3.6 V (N1)."]
  paste_into(tab, "Paste cells", lfp_and_nmc)
  expect is_unanswered(tab)
}

test "an answer outlasts a change to the cells, but not one to its heading" {
  tab = open_uneven()
  answer = each("Nominal", "Measured")
  paste_into(tab, "Paste cells", tester_export)
  tab.click(answer)
  tab.paste(css("textarea"), "\nA3\t4900\t18\t3.65")
  expect tab.is_checked(answer) and tab.texts(css(".findings b")) == ["3 cells:"]
  for heading in ["V", "Voltage (V)"] {
    tab.press_in(css("textarea"), "control+a")
    tab.paste(css("textarea"), tester_export.replace("Voltage (V)", heading))
    expect tab.texts(css(".question legend")) == ["Is “{heading}” nominal or measured?"]
    expect is_unanswered(tab)
  }
}

test "nothing is asked beside a nominal column, or when the tray is edited" {
  tab = open_uneven()
  paste_into(
    tab,
    "Paste cells",
    "Serial\tCapacity\tIR\tVoltage\tNominal (V)\nL1\t3000\t20\t3.30\t3.2",
  )
  expect tab.count(css(".question")) == 0
  expect findings(tab)[..3] == [
    "1 cell: 3000 mAh, 20 mΩ, 3.2 V",
    "The serial number comes from “Serial”, the capacity from “Capacity” and the resistance from “IR”. The nominal voltage comes from “Nominal (V)”.",
    "Not used: Voltage",
  ]
  tab.click("Use these cells")
  tab.click("Build the pack")
  tab.click("Edit the tray")
  expect tab.count(css(".question")) == 0 and tab.is_enabled("Use these cells")
  expect findings(tab) == ["1 cell: 3000 mAh, 20 mΩ, 3.2 V", by_own_headings]
}

test "cells that are rated at different voltages are refused in parallel" {
  set_time_limit(120s)
  tab = open_uneven()
  heading = each("Rated", "정격", "RatedV", "Vrated", "NomV")
  paste_into(
    tab,
    "Paste cells",
    "Serial,Capacity,Resistance,{heading}\nL,3000,30,3.2\nN,2900,31,3.6",
  )
  expect findings(tab)[0] == "2 cells: 2900 to 3000 mAh, 30 to 31 mΩ, 3.2 to 3.6 V"
  expect tab.count(css(".question")) == 0
  use_two_in_parallel(tab)
  expect verdict(tab)[..2]
    == ["This pack is refused", "Pack has 3.2 V (L) in parallel with 3.6 V (N)."]
  expect tab.count(css(".figures")) == 0
}

test "a tray warns of lines that quotation marks have joined, and can still be used" {
  set_time_limit(120s)
  tab = open_uneven()
  tab.click(each("Paste cells", "Edit the tray"))
  tab.type(css("textarea"), "Serial,Capacity,IR,Lot\nE,2900,30,L7\nF,2400,55,\"\nG,2500,40,\"")
  expect tab.texts(css(".findings b")) == ["2 cells:"]
  expect tab.texts(css(".findings .warning"))
    == ["Quotation marks join lines 3 to 4, so a cell on one of them may be left out."]
  tab.click("Use these cells")
  expect saved_project(tab).bench.tray.keys() == ["E", "F"]
}
