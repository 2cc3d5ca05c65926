// Opens the page on a pack whose figures can be worked out by hand.
import json
import test_tabs { BrowserTab, css, open_blank_tab }
import ./cell { Tray }
import ./discharge { Conditions }
import ./helpers { bench_of, sketch, tray_of }
import ./project { Project }

pub fn open_with(tray: Tray, layout: Str, conditions: Conditions) -> BrowserTab {
  tab = open_blank_tab()
  tab.visit("/")
  tab.store(:unsent, "project", json.encode(Project { bench: bench_of(tray, layout), conditions }))
  tab.reload()
  tab
}

// C is in series with the pair B and A, and D is a spare. At 5 A on the straight curve, the pair
// begins by sharing 1 A to 4 A, and settles at 3 A to 2 A. A is empty after 0.9 h, which leaves
// 0.5 Ah in B and 1.5 Ah in C. discharge.tests has the working.
pub fn open_uneven() -> BrowserTab {
  tray = tray_of([
    ("A", 2000, 20, 3600), ("B", 3000, 80, 3600), ("C", 6000, 10, 3600), ("D", 2500, 40, 3600),
  ])
  open_with(tray, "(C[BA])", Conditions { load: 5.0, curve: :straight })
}

pub fn verdict(tab: BrowserTab) -> List<Text> { tab.texts(css(".verdict :is(h2, li, p)")) }

pub fn enter(tab: BrowserTab, field: Str, text: Str) {
  tab.type(field, text)
  tab.press("enter")
}

pub fn saved_project(tab: BrowserTab) -> Project {
  json.decode<Project>(tab.stored(:unsent, "project") else "")
}

// The pack that the page has saved, as a sketch.
pub fn saved_pack(tab: BrowserTab) -> Text { sketch(saved_project(tab).bench.pack) }
