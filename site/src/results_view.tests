import test_tabs { BrowserTab, css, open_tab }
import ./discharge { Conditions }
import ./helpers { alike, is_near, tray_of }
import ./page_helpers {
  build_in_order, enter, long_serials, open_joined, open_uneven, open_with, paste_into, reject,
  table_rows,
}

with test_tabs

test "the table has every cell's figures, and sorts by them" {
  tab = open_uneven()
  tab.click("Cells")
  expect table_rows(tab, 9) == [
    "C S1 6000 10.0 3.6 5.00 A 5.00 A 0.83 C 1499.9 mAh",
    "B S2-P1 3000 80.0 3.6 2.78 A 3.00 A 1.00 C 499.9 mAh",
    "A S2-P2 2000 20.0 3.6 2.22 A 4.00 A 2.00 C First to its limit",
    "D Spare 2500 40.0 3.6",
  ]
  tab.click("Peak load")
  expect tab.texts(css("tbody button")) == ["B", "A", "C", "D"]
}

test "the placement list is by serial number, and follows a swap" {
  tab = open_uneven()
  tab.click("Placement list")
  expect table_rows(tab, 6)
    == ["A S2-P2 2000 20.0 3.6", "B S2-P1 3000 80.0 3.6", "C S1 6000 10.0 3.6"]
  expect tab.texts(css(".about"))
    == ["3 cells, 7.2 V nominal. Calculated to run for 54 min 00 s at 5 A."]
  tab.click(css(".line .label", text: "A"))
  tab.click("Swap with…")
  tab.click(css(".line .label", text: "D"))
  expect tab.is_visible("Not used: A")
  tab.click("Download CSV")
  expect tab.downloads()[0].text().lines()[1..]
    == ["B,S2-P1,3000,80,3.6", "C,S1,6000,10,3.6", "D,S2-P2,2500,40,3.6"]
}

test "a long list is downloaded and printed whole, without the controls" {
  set_time_limit(120s)
  tab = open_uneven()
  paste_into(tab, "Paste cells", List.filled_by(120, index => "K{120 - index} 3000 30").join("\n"))
  tab.click("Use these cells")
  build_in_order(tab)
  tab.click("Placement list")

  // The cells go into groups of four, starting from K120.
  placed = List.filled_by(120, index => "K{index + 1} S{30 - index / 4}-P{4 - index % 4}")
  tab.click("Download CSV")
  expect tab.downloads()[0].text().lines()[1..].join("\n")
    == placed.map(start => "{start.replace(" ", ",")},3000,30,3.6").join("\n")
  tab.set_printing(true)
  expect table_rows(tab, 6) == placed.map(start => "{start} 3000 30.0 3.6")
  expect tab.texts(css("tbody b")) == List.filled_by(120, index => "K{index + 1}")
  expect not tab.is_visible("Print") and not tab.is_visible("Arrange")
  tab.set_printing(false)
  expect tab.is_visible("Print") and tab.is_visible("Arrange")
}

// Opens the list for one cell, which is inside `depth` groups.
fn list_with(serial: Str, depth: Int) -> BrowserTab {
  tab = open_with(alike("A"), "{"(".repeat(depth)}A{")".repeat(depth)}", Conditions { load: 3.0 })
  saved = tab.stored(:unsent, "project") else ""
  tab.store(:unsent, "project", saved.replace(`"A"`, "\"{serial}\""))
  tab.click("Placement list")
  expect tab.texts(css("tbody b")) == [Text(serial)]
  tab
}

test "the placement list shows the end of a long barcode" {
  expect not list_with("04QCB76G27803JDBM-LOT27-00012", 1).overflows_horizontally(css("tbody td"))
}

test "nothing in the placement list is cut off, on any screen" {
  (serial, depth) = each(("A", 1), ("W".repeat(40), 1), ("셀".repeat(20), 8), ("7", 16))
  tab = list_with(serial, depth)
  for width in [1400, 900, 360] {
    tab.resize(width, 800)
    expect not tab.overflows_horizontally(css("tbody td"))
    expect not tab.overflows_horizontally(css("html"))
  }
}

test "the placement list lines up its decimal points" {
  tab = open_joined(long_serials, :parallel)
  tab.click("Placement list")
  expect table_rows(tab, 6)
    == ["KR2701A0000010001 P1 4950.0 18.00 3.6", "KR2701A0000010002 P2 4910.5 17.88 3.6"]
}

test "in any column of the list, every number has the same decimals, and is exact and whole" {
  set_time_limit(120s)
  cells: List<List<Text>> = [
    ["A", "2000000", "100000", "100"],
    ["B", "1", "0.01", "0.5"],
    ["C", each("3000", "2999.999"), "30.125", each("3.65", "3.652")],
  ]

  tab = open_joined(cells.map(cell => cell.join(" ")).join("\n"), :series)
  tab.click("Placement list")
  for column in 1..=3 {
    shown = tab.texts(css("td:nth-child({column + 2})"))
    expect shown.map(text => text.to_float()) == cells.map(cell => cell[column].to_float())
    expect Set.of(shown.map(text => (text.cut('.').1 else "").size)).size == 1
  }

  expect not tab.overflows_horizontally(css("tbody td"))
}

fn right_edge(tab: BrowserTab, selector: Str) -> F64 {
  box = tab.bounding_box(css(selector))
  box.x + box.width
}

test "each heading ends where its numbers do, on paper as on the screen" {
  tab = list_with("A", 1)
  for is_printing in [false, true] {
    tab.set_printing(is_printing)
    padding = tab.bounding_box(css("td span.code")).x - tab.bounding_box(css("td:nth-child(2)")).x
    for column in 3..=5 {
      numbers_end = right_edge(tab, "td:nth-child({column})") - padding
      expect is_near(right_edge(tab, "th:nth-child({column}) span"), numbers_end, 0.5)
    }
  }
}

test "the placement list names every cell that isn't used" {
  tab = open_with(alike("ABCDEF"), "(BE)", Conditions { load: 3.0 })
  tab.click("Placement list")
  expect tab.texts(css(".left-over")) == ["Not used: A, C, D, F"]
}

test "the placement list gives the pack's figures, the bounds and the rejects, also on paper" {
  set_time_limit(120s)
  tab = open_tab("/")
  tab.resize(1440, 1400)
  tab.click("Placement list")
  expect tab.texts(css(".evenness, .limits, .rejects")) == [
    "The pack has 10923 mAh, with spreads of 15.5% in capacity and 50.1% in resistance.",
    "Bounds for a cell: none.",
  ]
  reject(tab, "OC-126")
  enter(tab, "Least capacity (mAh)", "2500")
  enter(tab, "Most resistance (mΩ)", "48.4")
  tab.click("Download CSV")
  expect tab.downloads()[0].text().lines().size == 24
  tab.set_printing(true)
  expect tab.texts(css(".evenness"))[0].starts_with("The pack has 8443 mAh, with spreads of ")
  expect tab.texts(css(".limits, .left-over, .rejects li")) == [
    "Bounds for a cell: at least 2500 mAh, and at most 48.4 mΩ.",
    "Not used: OC-125",
    "OC-114: under 2500 mAh, over 48.4 mΩ",
    "OC-126: by hand",
  ]
}

test "a pack of one part has no spreads on its list, and a notice isn't printed" {
  tab = open_with(alike("AB"), "(AB)", Conditions { load: 3.0 })
  tab.click("Placement list")
  reject(tab, "B")
  expect tab.is_visible("The pack has 3000 mAh.") and tab.is_visible("Show")
  tab.set_printing(true)
  expect not tab.is_visible("Show")
}

test "a refused pack has no placement list" {
  tab = open_with(tray_of([("A", 3000, 30, 3600), ("L", 3000, 30, 3200)]), "[AL]", Conditions {
    load: 3.0,
  })

  tab.click("Placement list")
  expect tab.is_visible("There's no placement list until that's put right.")
  expect tab.count(css("table")) == 0 and not tab.is_visible("Print")
}
