// What opens once a paste has been used. Each dialog's own tests are beside its view.
import test_tabs { css }
import ./page_helpers {
  build_in_order, enter, figure, findings, open_uneven, open_uneven_to_ten, paste_into, reject,
  saved_pack, unplaced, verdict,
}

with test_tabs

test "a new tray is pasted, arranged and discharged" {
  tab = open_uneven()
  tab.click("Paste cells")
  expect tab.is_disabled("Use these cells")
  tab.type(
    css("textarea"),
    "ID\tCapacity\tDCIR\tLot\nP\t2.5\t30\t7\nQ\t3\t28.5\t7\nR\t4\t31\t7\nS\t3\t30\t7\nT\t3\t30\t8",
  )
  tab.type("Capacity is in", "Ah")
  tab.type("Nominal voltage (V)", "3.2")
  expect findings(tab) == [
    "5 cells: 2500 to 4000 mAh, 28.5 to 31 mΩ, 3.2 V",
    "The serial number comes from “ID”, the capacity from “Capacity” and the resistance from “DCIR”. The nominal voltage is the typed one.",
    "Not used: Lot",
    "This takes 4 cells off the tray. Any that are still listed keep their places.",
  ]
  tab.click("Use these cells")
  expect tab.texts(css(".tally")) == ["That uses 4 cells, and leaves 1 spare."]
  tab.click("Remove the last")
  tab.type("Count at level 1", "3")
  tab.type("Wiring at level 1", "series")
  build_in_order(tab)
  expect saved_pack(tab) == "(PQR)"
  expect figure(tab, "Runtime") == ["30 min 00 s", "at 5 A"]
  expect figure(tab, "Delivered") == ["2.50 Ah", "at a nominal 9.6 V"]
}

test "a correction that rejects every placed cell keeps their groups, and doesn't open Arrange" {
  tab = open_uneven()
  enter(tab, "Most resistance (mΩ)", "80")
  paste_into(tab, "Paste cells", "A 2000 90\nB 3000 90\nC 6000 90\nD 2500 40")
  expect tab.is_visible("The bounds reject 3 cells.")
  tab.click("Use these cells")
  expect saved_pack(tab) == "([])" and tab.count(css("dialog")) == 0
  expect tab.is_visible("3 cells are rejected, and have left the pack: A, B, C.")
}

test "a new tray that isn't arranged leaves an empty pack that says what to do" {
  tab = open_uneven()
  paste_into(tab, "Paste cells", "P 3000 30")
  tab.click("Use these cells")
  tab.click("Cancel")
  expect verdict(tab)[0] == "The pack has no cells yet"
}

test "a batch keeps the groups of a pack that has no cells, and doesn't open Arrange" {
  set_time_limit(120s)
  tab = open_uneven_to_ten()
  for serial in ["A", "B", "C"] { reject(tab, serial) }
  paste_into(tab, "Add cells", "E 2900 30")
  tab.click("Add these cells")
  expect saved_pack(tab) == "([])" and tab.count(css("dialog")) == 0
  expect unplaced(tab)[..4] == ["Spares 2 cells", "D 2500 40.0", "E 2900 30.0", "Rejects 3 cells"]
}
