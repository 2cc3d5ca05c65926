import test_tabs { BrowserTab, becomes_true, css }
import ./discharge { Conditions }
import ./helpers { alike }
import ./page_helpers {
  long_serials, open_joined, open_uneven, open_with, pick_row, reject, saved_pack, unplaced,
  verdict,
}

with test_tabs

fn two_pairs() -> BrowserTab {
  open_with(alike("ABCDE"), "([AB][CD])", Conditions { load: 3.0 })
}

test "the outline lists every part, with its measurements and its load" {
  tab = open_uneven()
  expect tab.texts(css(".line")) == [
    "Pack 2 in series 5.00 A",
    "C 6000 10.0 5.00 A",
    "S2 2 in parallel 5.00 A",
    "B 3000 80.0 3.00 A",
    "A 2000 20.0 2.00 A",
    "Spares 1 cell",
    "D 2500 40.0",
  ]
}

fn comes_to_be_headed(tab: BrowserTab, headings: [Str]) -> Bool {
  becomes_true(
    2s,
    () => tab.texts(css(".heads :is(.measures span, .current)"))
      == headings.map(heading => Text(heading)),
  )
}

// A step is 16 pixels, and a negative one narrows the outline.
fn widen(tab: BrowserTab, steps: Int) {
  expected = tab.bounding_box(css("aside")).width + F64(steps * 16)
  for _ in 0..steps.abs() {
    tab.press_in("Outline width", if steps > 0 { "right" } else { "left" })
  }

  expect tab.bounding_box(css("aside")).width == expected
}

test "the tray's buttons fit the narrowest outline" {
  tab = open_uneven()
  tab.resize(1440, 900)
  widen(tab, -5)
  (side, last) = (tab.bounding_box(css("aside")), tab.bounding_box("Arrange"))
  expect last.x + last.width <= side.x + side.width
}

test "measurements that make way for long serial numbers take their headings with them" {
  tab = open_joined(long_serials, :parallel)
  expect comes_to_be_headed(tab, ["Load"])
  widen(tab, 5)
  expect comes_to_be_headed(tab, ["mAh", "mΩ", "Load"])
}

// Goes by where the figures are drawn. Measurements that have wrapped are below their cell's box.
fn headings_with_figures(tab: BrowserTab) -> List<Str> {
  cells = tab.bounding_boxes(css(".line .cell"))
  measures = tab.bounding_boxes(css(".line .measures"))
  var headings = List<Str>()
  for index, box in measures {
    if box.y < cells[index].y + cells[index].height / 2.0 { headings = ["mAh", "mΩ"] }
  }

  if tab.texts(css(".line .current")).any(text => text != "") { headings.push("Load") }
  headings
}

test "the outline has a heading just where there are figures under it, at any width" {
  set_time_limit(120s)
  (first, second) = each(
    ("A", "B 3000 30"),
    ("A", "B 3000 30 3.2"),
    ("W".repeat(30), "B 3000 30"),
    ("셀".repeat(10), "KR2701A0000010002 3000 30"),
    ("W".repeat(30), "KR2701A0000010002 3000 30 3.2"),
  )

  tab = open_joined("{first} 3000 30\n{second}", :parallel)
  expect comes_to_be_headed(tab, headings_with_figures(tab))
  for steps in [5, -10] {
    widen(tab, steps)
    expect comes_to_be_headed(tab, headings_with_figures(tab))
  }
}

test "a pack is reshaped by hand, and each step can be undone" {
  tab = two_pairs()
  pick_row(tab, "B")
  tab.click("Nest in a new group")
  tab.click("Add a spare")
  tab.click(css("[role=menuitem]", text: "E"))
  expect saved_pack(tab) == "([A(BE)][CD])" and tab.is_disabled("Add a spare")
  expect verdict(tab)[1] == "S1 has 3.6 V (A) in parallel with 7.2 V (S1-P2)."
  tab.click("Wire in parallel")
  tab.click("Move to")
  expect tab.texts(css("[role=menuitem]")) == ["Pack", "S1", "S2"]
  tab.click(css("[role=menuitem]", text: "S2"))
  expect saved_pack(tab) == "([A][CD[BE]])"
  tab.click("Ungroup")
  expect saved_pack(tab) == "([A][CDBE])" and verdict(tab)[0] == "A ends the discharge"
  for _ in 0..5 { tab.click("Undo") }
  expect saved_pack(tab) == "([AB][CD])" and tab.is_disabled("Undo")
}

test "removing a cell or a group leaves spares" {
  tab = two_pairs()
  pick_row(tab, "A")
  tab.click("Make it a spare")
  pick_row(tab, "Pack")
  tab.click("Add a group")
  expect saved_pack(tab) == "([B][CD][])"
  pick_row(tab, "S2")
  tab.click("Remove")
  expect saved_pack(tab) == "([B][])" and tab.is_visible("4 cells")
}

test "a swap can end in the diagram or among the spares, and Escape calls it off" {
  tab = two_pairs()
  pick_row(tab, "A")
  tab.click("Swap with…")
  tab.click(css(".battery b", text: "D"))
  tab.click("Swap with…")
  pick_row(tab, "E")
  expect saved_pack(tab) == "([DB][CE])"
  tab.click("Swap with…")
  tab.press("escape")
  pick_row(tab, "B")
  expect saved_pack(tab) == "([DB][CE])" and tab.texts(css(".inspector h3")) == ["B"]
}

test "rows are dragged between groups and the spares" {
  tab = two_pairs()
  tab.drag(css(".line .label", text: "E"), css(".line b", text: "S2"))
  expect saved_pack(tab) is "([AB][CDE])" | "([AB][ECD])"
  tab.drag(css(".line b", text: "S1"), css(".line b", text: "Spares"))
  expect saved_pack(tab) is "([CDE])" | "([ECD])"
}

test "a cell that's rejected by hand leaves the pack by name, and is a spare once it's taken back" {
  tab = open_uneven()
  notice = "A is rejected, and has left the pack."
  reject(tab, "A")
  expect saved_pack(tab) == "(C[B])" and tab.is_visible(notice)
  expect unplaced(tab)
    == ["Spares 1 cell", "D 2500 40.0", "Rejects 1 cell", "A 2000 20.0", "by hand"]
  expect tab.texts(css(".inspector .actions button")) == ["Take back the rejection"]
  tab.click("Undo")
  expect saved_pack(tab) == "(C[BA])" and tab.is_disabled("Undo") and not tab.is_visible(notice)
  tab.click("Redo")
  pick_row(tab, "C")
  tab.click("Show")
  tab.click("Take back the rejection")
  expect saved_pack(tab) == "(C[B])"
    and unplaced(tab) == ["Spares 2 cells", "A 2000 20.0", "D 2500 40.0"]
}

test "a reject isn't proposed or offered, and can't be dragged or swapped in" {
  set_time_limit(120s)
  tab = open_uneven()
  expect becomes_true(2s, () => tab.texts(css(".swaps li b")) == ["A", "D"])
  reject(tab, "D")
  expect becomes_true(2s, () => tab.is_visible("No swap to propose"))
  expect tab.count(css(".toast")) == 0
  tab.drag(css(".line .label", text: "D"), css(".line b", text: "S2"))
  tab.drag(css(".line .label", text: "D"), css(".line b", text: "Spares"))
  pick_row(tab, "A")
  tab.click("Swap with…")
  pick_row(tab, "D")
  expect tab.is_visible("D is rejected, so it can't be swapped.")
  tab.press("escape")
  pick_row(tab, "S2")
  expect tab.is_disabled("Add a spare") and saved_pack(tab) == "(C[BA])"
  tab.click("Cells")
  expect tab.texts(css("td:nth-child(2)")) == ["S1", "S2-P1", "S2-P2", "Rejected"]
  for serial in ["A", "B"] { reject(tab, serial) }
  expect saved_pack(tab) == "(C[])"
  expect verdict(tab)[1] == "S2 is empty. Put a cell in it, or remove it."
}
