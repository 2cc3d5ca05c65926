import test_tabs { BrowserTab, css, open_tab }
import ./examples { Example }
import ./page_helpers {
  by_own_headings, by_position, enter, findings, open_joined, open_uneven, pick_row, reject,
  saved_pack, saved_project, unplaced,
}

with test_tabs

const least = "Least capacity (mAh)"
const most = "Most resistance (mΩ)"

fn place_of(tab: BrowserTab, serial: Str) -> Text { saved_project(tab).bench.place_of(serial) }

test "bounds reject a cell of the example, each as one step for Undo" {
  set_time_limit(120s)
  tab = open_tab("/")
  tab.resize(1440, 1400)
  tab.type(most, "48.4")
  expect tab.is_disabled("Undo")
  tab.press("enter")
  expect unplaced(tab)[3..] == ["Rejects 1 cell", "OC-114 2480 58.4", "over 48.4 mΩ"]
  expect tab.is_visible("OC-114 is rejected, and has left the pack.")
  expect place_of(tab, "OC-115") == "S4-P2"
  enter(tab, least, "2500")
  both = unplaced(tab)
  expect both[3..] == ["Rejects 1 cell", "OC-114 2480 58.4", "under 2500 mAh", "over 48.4 mΩ"]
  enter(tab, least, "0")
  expect tab.is_visible(wording.least_capacity_rule) and unplaced(tab) == both
  for _ in 0..2 { tab.click("Undo") }
  expect place_of(tab, "OC-114") == "S4-P2" and tab.is_disabled("Undo")
  expect tab.value(least) == "" and tab.value(most) == "" and tab.count(css(".bounds .danger")) == 0
  for _ in 0..2 { tab.click("Redo") }
  expect tab.value(least) == "2500" and tab.value(most) == "48.4"
  for field in [least, most] { enter(tab, field, "") }
  expect unplaced(tab)[..2] == ["Spares 3 cells", "OC-114 2480 58.4"] and unplaced(tab).size == 4
  expect tab.texts(css(".line .label")).has("S4 3 in parallel")
}

test "a bad bound stays in its field and is told the range, and the last good one holds" {
  set_time_limit(120s)
  (field, too_low, too_high, lowest, highest, rule) = each(
    (least, "0.999", "2000000.001", "1", "2000000", wording.least_capacity_rule),
    (most, "0.009", "100000.001", "0.01", "100000", wording.most_resistance_rule),
  )

  tab = open_uneven()
  enter(tab, field, lowest)
  before = saved_project(tab)
  for bad in [too_low, too_high, "-5", "lots", "NaN", "1e999"] {
    enter(tab, field, bad)
    tab.press("tab")
    expect tab.is_visible(rule) and tab.value(field) == bad and saved_project(tab) == before
  }

  enter(tab, field, highest)
  expect not tab.is_visible(rule) and saved_project(tab) != before
  tab.reload()
  expect tab.value(field) == highest
}

test "a bound is rounded to three decimals, as a measurement is" {
  tab = open_uneven()
  enter(tab, least, "2000.0004")
  expect tab.value(least) == "2000" and saved_pack(tab) == "(C[BA])"
  enter(tab, least, "2000.0006")
  expect tab.value(least) == "2000.001" and saved_pack(tab) == "(C[B])"
  expect unplaced(tab)[2..] == ["Rejects 1 cell", "A 2000 20.0", "under 2000.001 mAh"]
}

test "every cell that a bound takes from the pack is named" {
  tab = open_tab("/")
  enter(tab, least, "2764")
  expect tab.is_visible(
    "6 cells are rejected, and have left the pack: OC-101, OC-103, OC-114, OC-115, OC-116, OC-117."
  )
}

test "an example asks before it replaces a bound, and opens with none" {
  tab = open_tab("/")
  enter(tab, least, "100")
  enter(tab, most, "0")
  tab.click("Examples")
  tab.click(Example.module.label)
  tab.click("Replace")
  expect saved_project(tab) == Example.module.project()
  expect tab.value(least) == "" and tab.value(most) == "" and tab.count(css(".bounds .danger")) == 0
}

test "a paste keeps the bounds and the rejections, and is undone with the cell that it moved" {
  set_time_limit(120s)
  tab = open_uneven()
  enter(tab, most, "80")
  reject(tab, "D")
  before = saved_project(tab)
  tab.click("Edit the tray")
  expect findings(tab)[1..] == ["The bounds reject none of them.", by_own_headings]
  b = each("B", "b")
  tab.type(css("textarea"), "A 2000 20\n{b} 3000 81\nC 6000 10\nd 2500 40")
  expect findings(tab)[1..] == ["The bounds reject 1 cell.", by_position]
  tab.click("Use these cells")
  expect saved_pack(tab) == "(C[A])" and tab.is_visible("{b} is rejected, and has left the pack.")
  expect unplaced(tab)[1..]
    == ["Rejects 2 cells", "{b} 3000 81.0", "over 80 mΩ", "d 2500 40.0", "by hand"]
  tab.click("Undo")
  expect saved_project(tab).is_same(before)
  pick_row(tab, "B")
  expect tab.texts(css(".inspector header p")) == ["S2-P1 · 3000 mAh · 80.0 mΩ · 3.6 V"]
}

test "the outline stays where it is when a bound is refused" {
  tab = open_uneven()
  top = tab.bounding_box(css(".rows")).y
  for field in [least, most] { enter(tab, field, "0") }
  expect tab.count(css(".bounds .danger")) == 2 and tab.bounding_box(css(".rows")).y == top
}

test "a notice with many names keeps its buttons in sight" {
  set_time_limit(120s)
  tab = open_joined(List.filled_by(100, index => "KR2701A{index} 2000 30").join("\n"), :series)
  enter(tab, least, "2500")
  expect tab.texts(css(".toast"))[0].contains("KR2701A98, KR2701A99.")
  expect tab.bounding_box(css(".toast")).height < 250.0
}
