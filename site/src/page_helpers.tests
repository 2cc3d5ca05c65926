// Ways to open the page in a test, to work it, and to read back what it shows.
import json
import test_tabs { BrowserTab, css, open_blank_tab }
import ./arrange { Level, arranged }
import ./cell { Tray }
import ./discharge { Conditions }
import ./helpers { bench_of, read_paste, sketch, uneven }
import ./layout { Wiring }
import ./project { Project }

pub fn open_project(project: Project) -> BrowserTab {
  tab = open_blank_tab()
  tab.visit("/")
  tab.store(:unsent, "project", json.encode(project))
  tab.reload()
  tab
}

pub fn open_with(tray: Tray, layout: Str, conditions: Conditions) -> BrowserTab {
  open_project(Project { bench: bench_of(tray, layout), conditions })
}

// Opens the page, 1,440 wide, on these pasted lines with all their cells in one group.
pub fn open_joined(lines: Str, wiring: Wiring) -> BrowserTab {
  tray = read_paste(lines).tray
  bench = arranged(tray, [Level { count: tray.size, wiring }]) else panic("there are cells")
  tab = open_project(Project { bench, conditions: Conditions { load: 5.0 } })
  tab.resize(1440, 900)
  tab
}

pub const long_serials = "KR2701A0000010001 4950 18\nKR2701A0000010002 4910.5 17.88"

// What the paste dialog says of three columns with no headings.
pub const by_position = "The serial number comes from column 1, the capacity from column 2 and the resistance from column 3. The nominal voltage is the typed one."

// And what it says under Edit the tray.
pub const by_own_headings = "The serial number comes from “Serial”, the capacity from “Capacity (mAh)” and the resistance from “Resistance (mΩ)”. The nominal voltage comes from “Nominal (V)”."

// C is in series with the pair B and A, and D is a spare. At 5 A on the straight curve, the pair
// begins by sharing 1 A to 4 A, and settles at 3 A to 2 A. A is empty after 0.9 h, which leaves
// 0.5 Ah in B and 1.5 Ah in C. discharge.tests has the working.
pub fn open_uneven() -> BrowserTab {
  open_project(Project { bench: uneven(), conditions: Conditions { load: 5.0, curve: :straight } })
}

pub fn open_uneven_to_ten() -> BrowserTab {
  tab = open_uneven()
  enter(tab, "Limit (% SOC)", "10")
  tab
}

// Opens the paste dialog by one of its three buttons, and pastes the text there.
pub fn paste_into(tab: BrowserTab, opener: Str, text: Str) {
  tab.click(opener)
  tab.paste(css("textarea"), text)
}

// What the paste dialog says that it has read.
pub fn findings(tab: BrowserTab) -> List<Text> { tab.texts(css(".findings p")) }

pub fn pick_row(tab: BrowserTab, label: Str) { tab.click(css(".line :is(.label, b)", text: label)) }

pub fn reject(tab: BrowserTab, serial: Str) {
  pick_row(tab, serial)
  tab.click("Reject by hand")
}

// The outline's rows, from the spares on.
pub fn unplaced(tab: BrowserTab) -> List<Text> {
  lines = tab.texts(css(".line"))
  lines[
    lines.find_where(line => line.starts_with("Spares")) else panic("the spares are in sight")..
  ]
}

// Fills in the two levels of the Arrange dialog.
pub fn choose_recipe(tab: BrowserTab, inner: (Int, Str), outer: (Int, Str)) {
  for index, (count, wiring) in [inner, outer] {
    tab.type("Count at level {index + 1}", "{count}")
    tab.type("Wiring at level {index + 1}", wiring)
  }
}

// Finishes the Arrange dialog.
pub fn build_in_order(tab: BrowserTab) {
  tab.click("In the tray's order")
  tab.click("Build the pack")
}

// The rows of the table that's in sight, which has `width` columns.
pub fn table_rows(tab: BrowserTab, width: Size) -> List<Text> {
  tab.texts(css("tbody td")).chunks(width).list().map(cells => Text(cells.join(" ").trim()))
}

pub fn group_rows(tab: BrowserTab) -> List<Text> { table_rows(tab, 7) }

pub fn choose_file(tab: BrowserTab, file: [u8]) {
  tab.add_file("pack.json", "application/json", file)
  tab.type(css("input[type=file]"), "pack.json")
}

pub fn verdict(tab: BrowserTab) -> List<Text> { tab.texts(css(".verdict :is(h2, li, p)")) }

// The figure that has this title under the verdict, and then the note below it.
pub fn figure(tab: BrowserTab, title: Text) -> List<Text> {
  at = tab.texts(css(".figures dt")).find(title) else panic("no figure has that title")
  tab.texts(css(".figures dd"))[2 * at..2 * at + 2]
}

pub fn runtime(tab: BrowserTab) -> Text { figure(tab, "Runtime")[0] }

pub fn enter(tab: BrowserTab, field: Str, text: Str) {
  tab.type(field, text)
  tab.press("enter")
}

pub fn saved_project(tab: BrowserTab) -> Project {
  json.decode<Project>(tab.stored(:unsent, "project") else "")
}

// The pack that the page has saved, as a sketch.
pub fn saved_pack(tab: BrowserTab) -> Text { sketch(saved_project(tab).bench.pack) }
