import test_tabs { BrowserTab, css, open_tab }
import ./page_helpers {
  choose_recipe, enter, group_rows, open_joined, open_uneven, paste_into, reject, saved_pack,
  unplaced,
}

with test_tabs

fn open_six() -> BrowserTab {
  tab = open_joined("A 3200 30\nB 2800 35\nC 2800 30\nD 3100 30\nE 2900 30\nF 2800 30", :series)
  tab.click("Groups")
  tab
}

fn tally_in(tab: BrowserTab) -> Text { tab.texts(css(".tally")).join("") }

test "Matched is chosen at first, and builds even pairs or sorted strings" {
  set_time_limit(120s)
  tab = open_six()
  tab.click("Arrange")
  expect tab.is_checked("Matched") and tab.count(css("dialog select")) == 2
  choose_recipe(tab, (2, "parallel"), (2, "series"))
  tab.click("Build the pack")
  expect saved_pack(tab) == "([AC][DE])" and group_rows(tab)[0] == "Pack 7.2 6000 30.000 0.0% 0.0%"
  expect unplaced(tab) == ["Spares 2 cells", "B 2800 35.0", "F 2800 30.0"]
  tab.click("Arrange")
  choose_recipe(tab, (2, "series"), (2, "parallel"))
  tab.click("Build the pack")
  expect saved_pack(tab) == "[(AD)(EC)]" and group_rows(tab)[0].starts_with("Pack 7.2 5900 ")
}

test "the tray's order skips a reject, and neither way counts it" {
  set_time_limit(120s)
  tab = open_six()
  reject(tab, "B")
  tab.click("Arrange")
  tab.click("In the tray's order")
  expect tally_in(tab) == "That uses 4 cells of the 5 that can be used, and leaves 1 spare."
  tab.click("Build the pack")
  expect saved_pack(tab) == "([AC][DE])"
    and unplaced(tab)[2..] == ["Rejects 1 cell", "B 2800 35.0", "by hand"]
  tab.click("Arrange")
  expect tab.is_checked("Matched")
  choose_recipe(tab, (2, "parallel"), (3, "series"))
  for method in ["In the tray's order", "Matched"] {
    tab.click(method)
    expect tally_in(tab) == "That needs 6 cells, and 5 can be used."
      and tab.is_disabled("Build the pack")
  }
}

test "Matched uses the voltage that's picked" {
  set_time_limit(120s)
  tab = open_tab("/")
  tab.click("Examples")
  tab.click("An LFP cell among NMC")
  tab.click("Groups")
  tab.click("Arrange")
  choose_recipe(tab, (3, "parallel"), (2, "series"))
  tab.type("Nominal voltage", "3.2 V (1 cell)")
  expect tally_in(tab) == "That needs 6 cells, and 1 can be used."
    and tab.is_disabled("Build the pack")
  tab.click("In the tray's order")
  expect tally_in(tab) == "That uses 6 cells, and leaves 1 spare."
    and not tab.is_visible("Nominal voltage")
  tab.click("Matched")
  tab.type("Nominal voltage", "3.6 V (6 cells)")
  tab.click("Build the pack")
  expect saved_pack(tab) == "([NMC-03NMC-06NMC-05][NMC-01NMC-04NMC-02])"
  expect group_rows(tab).map(row => row.words().list()[2]) == ["8963", "8976", "8963"]
  expect unplaced(tab) == ["Spares 1 cell", "LFP-01 3105 18.9"]
  reject(tab, "LFP-01")
  tab.click("Arrange")
  expect not tab.is_visible("Nominal voltage")
}

test "a recipe that's half filled, or too large, can't be built" {
  tab = open_uneven()
  tab.click("Arrange")
  tab.click("Add a level")
  expect tab.texts(css(".tally")) == ["That needs 8 cells, and the tray has 4."]
  expect tab.is_disabled("Build the pack")
  enter(tab, "Count at level 3", "")
  expect tab.texts(css(".tally")) == ["Give each level a count from 1 to 1,000."]
  expect saved_pack(tab) == "(C[BA])"
}

test "nothing can be built when every cell is rejected" {
  tab = open_uneven()
  enter(tab, "Least capacity (mAh)", "7000")
  tab.click("Arrange")
  expect tally_in(tab) == "That needs 1 cell, and 0 can be used."
    and tab.is_disabled("Build the pack")
}

test "the suggested recipe fits the cells that can be used, until it's changed" {
  tab = open_joined("A 3000 30\nB 3000 30\nL 3000 30 3.2", :series)
  tab.click("Arrange")
  expect tally_in(tab) == "That uses 2 cells of the 2 that can be used, and leaves 1 spare."
  tab.click("In the tray's order")
  expect tally_in(tab) == "That uses 3 cells, and leaves 0 spares."
  tab.type("Wiring at level 1", "parallel")
  tab.click("Matched")
  expect tally_in(tab) == "That needs 3 cells, and 2 can be used."
}

test "an open dialog doesn't place a cell that another tab has just rejected" {
  set_time_limit(120s)
  (first, second) = (open_six(), open_tab("/"))
  first.click("Arrange")
  (method, pack) = each(("Matched", "([DF][EC])"), ("In the tray's order", "([BC][DE])"))
  first.click(method)
  reject(second, "A")
  expect tally_in(first) == "That needs 6 cells, and 5 can be used."
  choose_recipe(first, (2, "parallel"), (2, "series"))
  first.click("Build the pack")
  expect saved_pack(first) == pack
  expect unplaced(second)[2..] == ["Rejects 1 cell", "A 3200 30.0", "by hand"]
  expect not second.is_visible("A is rejected, and has left the pack.")
}

// Each group of ten can have 25,000 mAh, and the hundredth is on the table's last page.
test "the largest tray is matched, screened and listed by group" {
  set_time_limit(5m)
  tab = open_uneven()
  tab.click("Groups")
  paste_into(
    tab,
    "Paste cells",
    List.filled_by(1000, index => "K{index} {2000 + index}.5 30").join("\n"),
  )
  tab.click("Use these cells")
  choose_recipe(tab, (10, "parallel"), (100, "series"))
  tab.click("Build the pack")
  expect group_rows(tab)[0] == "Pack 360.0 25000 300.000 0.0% 0.0%"
  tab.click("Page 5")
  expect tab.texts(css("tbody button")) == ["S100"]
  enter(tab, "Least capacity (mAh)", "2500")
  expect tab.texts(css(".toast"))[0]
    .starts_with("500 cells are rejected, and have left the pack: K0, K1,")
}
