import json
import test_tabs { BrowserTab, css, open_blank_tab, open_tab, wait }
import ./discharge { Conditions }
import ./helpers { alike, bench_of }
import ./page_helpers {
  build_in_order, choose_file, choose_recipe, enter, figure, open_joined, open_uneven,
  open_uneven_to_ten, open_with, paste_into, reject, saved_project, table_rows, unplaced, verdict,
}

with test_tabs

// This is README.md's example, so change the two together.
test "a first visit goes from a paste to a placement list" {
  set_time_limit(120s)
  tab = open_tab("/")
  lines = """
    Serial,Capacity (mAh),Resistance (mΩ)
    A,2000,30
    B,2200,30
    C,3000,30
    D,3200,30
    E,3100,30
    """
  paste_into(tab, "Paste cells", lines)
  tab.click("Use these cells")
  choose_recipe(tab, (2, "parallel"), (2, "series"))
  build_in_order(tab)
  enter(tab, "Load (A)", "5")
  expect verdict(tab) == [
    "A ends the discharge",
    "It sits at S1-P1, and reaches the limit after 50 min 23 s, with 2.00 Ah stranded in 3 other cells.",
  ]
  wait(1s)
  expect tab.texts(css(".swaps li b")) == ["A", "E", "B", "C"]
  expect tab.texts(css(".promise b")) == ["1 h 04 min 41 s"]
  tab.click("Make all the swaps")
  tab.click("Placement list")
  expect table_rows(tab, 6) == [
    "B S2-P1 2200 30.0 3.6",
    "C S1-P2 3000 30.0 3.6",
    "D S2-P2 3200 30.0 3.6",
    "E S1-P1 3100 30.0 3.6",
  ]
  expect tab.is_visible("Not used: A")
}

test "an example replaces the project, and Undo and Redo go back and forth" {
  tab = open_uneven()
  expect tab.is_disabled("Undo")
  tab.click("Examples")
  tab.click("An LFP cell among NMC")
  tab.click("Replace")
  expect verdict(tab)[1] == "S2 has 3.6 V (NMC-04, NMC-05) in parallel with 3.2 V (LFP-01)."
  tab.press("control+z")
  expect verdict(tab)[0] == "A ends the discharge"
  tab.click("Redo")
  expect verdict(tab)[0] == "This pack is refused" and tab.is_disabled("Redo")
}

test "Undo takes back the last hundred changes, and no more" {
  set_time_limit(5m)
  tab = open_with(alike("A"), "(A)", Conditions { load: 5.0 })
  for load in 6..=106 { enter(tab, "Load (A)", "{load}") }
  for _ in 0..100 { tab.click("Undo") }
  expect tab.value("Load (A)") == "6" and tab.is_disabled("Undo")
}

test "a look at an example doesn't lose one's own pack" {
  tab = open_uneven()
  tab.click("Examples")
  tab.click("Two nested strings")
  tab.reload()
  expect verdict(tab)[0] == "A ends the discharge"
}

test "an example only asks before it replaces work of one's own" {
  tab = open_tab("/")
  for example in [Example.strings, :module, :mixed] {
    tab.click("Examples")
    tab.click(example.label)
    expect tab.count(css("dialog")) == 0 and saved_project(tab) == example.project()
  }

  tab.click(css(".battery b", text: "LFP-01"))
  tab.click("Make it a spare")
  own = saved_project(tab)
  for example in Example.all {
    tab.click("Examples")
    tab.click(example.label)
    expect saved_project(tab) == own
    tab.click("Keep my pack")
    expect saved_project(tab) == own
  }
}

test "an example's tray in another order is work of one's own" {
  tab = open_tab("/")
  tab.click("Edit the tray")
  lines = tab.value(css("textarea")).lines()
  tab.press_in(css("textarea"), "control+a")
  tab.paste(css("textarea"), lines[1..].reversed().join("\n"))
  tab.click("Use these cells")
  tab.click("Examples")
  tab.click("Two nested strings")
  expect tab.is_visible("Keep my pack")
}

test "work outlasts a reload, and Undo can't erase what another tab did" {
  (first, second) = (open_tab("/"), open_tab("/"))
  expect first.count(css(".hint")) == 1
  enter(first, "Load (A)", "7")
  expect first.count(css(".hint")) == 0
  enter(second, "Limit (% SOC)", "15")
  expect first.value("Limit (% SOC)") == "15" and first.is_disabled("Undo")
  second.reload()
  expect second.value("Load (A)") == "7" and second.value("Limit (% SOC)") == "15"
}

// The browser may take a minute to write its ordinary storage to disk, but not the area :unsent.
test "a change is saved where it outlasts a crash, and a pack that was saved before still opens" {
  tab = open_blank_tab()
  tab.visit("/")
  earlier = Project { bench: bench_of(alike("AB"), "(AB)"), conditions: Conditions { load: 3.0 } }
  tab.store(:local, "project", json.encode(earlier))
  tab.reload()
  expect tab.value("Load (A)") == "3" and tab.count(css(".hint")) == 0
  enter(tab, "Load (A)", "7")
  expect tab.stored(:unsent, "project")
    == json.encode(Project { ..earlier, conditions: Conditions { load: 7.0 } })
  tab.reload()
  expect tab.value("Load (A)") == "7"
}

test "Save to a file downloads the pack as it stands, with a load that's only just been typed" {
  tab = open_uneven()
  tab.type("Load (A)", "7")
  tab.click("Save to a file")
  expect saved_project(tab).conditions.load == 7.0 and tab.count(css(".toast")) == 0
  expect tab.downloads().map(file => (file.name, file.text()))
    == [("pack.json", pack_file.write(saved_project(tab)))]
}

fn saved_file(tab: BrowserTab) -> Text {
  tab.click("Save to a file")
  (tab.downloads().last() else panic("a file was downloaded")).text()
}

test "a saved file opens in a browser that has never seen the page, as one step for Undo" {
  (mine, theirs) = (open_uneven_to_ten(), open_tab("/", browser: "colleague"))
  choose_file(theirs, saved_file(mine))
  expect verdict(theirs)[0] == "A ends the discharge"
  expect verdict(theirs)[1].starts_with("It sits at S2-P2, and reaches the limit after 48 min 00 s")
  expect ["Load (A)", "Limit (% SOC)", "Voltage curve"].map(field => theirs.value(field))
    == ["5", "10", "straight"]
  expect theirs.stored(:unsent, "project") == mine.stored(:unsent, "project")
  for tab in [mine, theirs] { tab.click("Placement list") }
  expect theirs.texts(css("tbody tr")) == mine.texts(css("tbody tr"))
  expect theirs.count(css("tbody b")) == 3 and theirs.is_visible("Not used: D")
  theirs.click("Undo")
  expect saved_project(theirs).is_same(Example.module.project()) and theirs.is_disabled("Undo")
}

test "a file brings its bounds and its rejections to another browser, and an older one has none" {
  set_time_limit(120s)
  (mine, theirs) = (open_uneven(), open_tab("/", browser: "colleague"))
  older = saved_file(mine)
  enter(mine, "Most resistance (mΩ)", "80")
  reject(mine, "D")
  file = saved_file(mine)
  choose_file(theirs, file)
  expect theirs.value("Most resistance (mΩ)") == "80"
  expect unplaced(theirs)[1..] == ["Rejects 1 cell", "D 2500 40.0", "by hand"]
  choose_file(theirs, file.replace(`"cell": "A"`, `"cell": "D"`))
  expect theirs.texts(css("dialog p")) == ["It places “D”, which is rejected (by hand)."]
  theirs.click("Close")
  choose_file(theirs, older)
  theirs.click("Replace")
  expect theirs.value("Most resistance (mΩ)") == ""
    and unplaced(theirs) == ["Spares 1 cell", "D 2500 40.0"]
}

test "a file that's refused says why, and changes neither the pack nor what Undo does" {
  set_time_limit(120s)
  tab = open_uneven_to_ten()
  (file, before) = (saved_file(tab), saved_project(tab))
  tab.click("Placement list")
  tab.click("Download CSV")
  cases: List<(Text, Text)> = [
    (file.replace(`"cell": "B"`, `"cell": "A"`), "It places “A” twice."),
    (file.replace(`"D"`, `"a"`), "Its tray lists one cell twice, as “A” and “a”."),
    (file.replace(`"load": 5`, `"load": 0`), "The load has to be from 0.01 to 10,000 A."),
    (file[..file.size / 2], "It's cut short."),
    (
      tab.downloads()[1].text(),
      "It isn't a saved pack. Choose a file that came from “Save to a file”.",
    ),
  ]
  for (damaged, reason) in cases {
    choose_file(tab, damaged)
    expect tab.texts(css("dialog :is(h2, p)")) == ["“pack.json” can't be opened", reason]
    tab.click("Close")
    expect saved_project(tab).is_same(before) and tab.is_disabled("Redo")
  }

  tab.click("Undo")
  expect saved_project(tab).conditions.limit == 0 and tab.is_disabled("Undo")
}

test "a file asks before it replaces one's own work, and a refused pack opens as refused" {
  other = open_joined("L1 3000 20 3.2\nN1 3000 20 3.6", :parallel)
  file = saved_file(other)
  other.close()
  tab = open_uneven_to_ten()
  before = saved_project(tab)
  choose_file(tab, file)
  expect tab.is_visible("Replace your cells and pack with “pack.json”?")
  tab.click("Keep my pack")
  expect saved_project(tab).is_same(before) and verdict(tab)[0] == "A ends the discharge"
  choose_file(tab, file)
  tab.click("Replace")
  expect verdict(tab)[..2]
    == ["This pack is refused", "Pack has 3.2 V (L1) in parallel with 3.6 V (N1)."]
  expect tab.count(css(".figures, .swaps")) == 0
  tab.click("Placement list")
  expect tab.is_visible("There's no placement list until that's put right.")
}

test "a file that only differs in its tray's order is opened, and replaces a bad entry" {
  tab = open_joined("A 3000 30\nB 3000 30", :series)
  reordered = Project { ..saved_project(tab), bench: bench_of(alike("BA"), "(AB)") }
  enter(tab, "Load (A)", "0")
  choose_file(tab, pack_file.write(reordered))
  tab.click("Replace")
  expect saved_file(tab) == pack_file.write(reordered)
  expect tab.value("Load (A)") == "5" and tab.count(css(".conditions p")) == 0
}

test "saving warns if the file won't open again" {
  tab = open_with(alike("Aa"), "(A)", Conditions { load: 3.0 })
  expect saved_file(tab).contains(`"serial": "a"`)
  expect tab.is_visible(
    "The file is saved, but won't open as it is. Its tray lists one cell twice, as “A” and “a”."
  )
  expect tab.count(css(".toast")) == 1
}

test "the deepest pack that a file may hold is drawn, also after a reload" {
  set_time_limit(120s)
  tab = open_tab("/")
  bench = bench_of(alike("AB"), "{"([".repeat(50)}AB{"])".repeat(50)}")
  choose_file(tab, pack_file.write(Project { bench, conditions: Conditions { load: 3.0 } }))
  expect tab.count(css(".circuit .group")) == 100
  tab.reload()
  expect tab.count(css(".circuit .group")) == 100
  tab.click("Placement list")
  expect tab.texts(css("tbody b")) == ["A", "B"]
  tab.click("Groups")
  expect tab.texts(css("tbody button"))[..3] == ["Pack", "S1", "S1-P1"]
}

test "every field for a number says what's allowed, until a bad entry is corrected" {
  set_time_limit(120s)
  (opener, field, too_low, too_high, good, rule) = each(
    (
      "Discharge",
      "Load (A)",
      "0.009",
      "10000.1",
      "0.01",
      "The load has to be from 0.01 to 10,000 A.",
    ),
    (
      "Cells",
      "Limit (% SOC)",
      "-1",
      "91",
      "90",
      "The limit has to be a whole number from 0 to 90.",
    ),
    (
      "Edit the tray",
      "Nominal voltage (V)",
      "0.4",
      "101",
      "100",
      "The nominal voltage has to be from 0.5 to 100 V.",
    ),
    ("Arrange", "Count at level 1", "0", "1001", "1", "Give each level a count from 1 to 1,000."),
  )

  tab = open_uneven()
  tab.click(opener)
  for bad in [too_low, too_high, "", "lots", "NaN"] {
    before = saved_project(tab)
    enter(tab, field, bad)
    tab.press("tab")
    expect tab.is_visible(rule) and tab.value(field) == bad and saved_project(tab) == before
    expect not tab.screen().contains("isn't valid")
    tab.type(field, good)
    tab.press("tab")
    expect not tab.is_visible(rule)
  }
}

test "every tab fits a phone" {
  tab = open_tab("/")
  tab.resize(360, 740)
  for name in ["Discharge", "Cells", "Groups", "Placement list"] {
    tab.click(name)
    expect not tab.overflows_horizontally(css("html"))
  }
}

// Each group of ten has cells of 2,910 to 3,090 mAh, but K555 has only 1,010. So its group has
// 28 Ah. The other nine carry 71 mA more than K555, so they lag by 71 mA × 30 mΩ ÷ 1.2 V, which
// leaves 0.05 Ah in them.
test "the largest tray is discharged and played, and gets swaps" {
  set_time_limit(5m)
  tab = open_uneven()
  enter(tab, "Load (A)", "1")
  tab.click("Paste cells")
  capacities =
    List.filled_by(1000, index => 2910 + index % 10 * 20 - if index == 555 { 2000 } else { 0 })
  tab.paste(
    css("textarea"),
    List.filled_by(1000, index => "K{index} {capacities[index]} 30").join("\n"),
  )
  tab.click("Use these cells")
  tab.type("Count at level 1", "10")
  tab.type("Count at level 2", "100")
  build_in_order(tab)
  expect verdict(tab)[0] == "K555 ends the discharge"
  expect figure(tab, "Delivered") == ["27.95 Ah", "at a nominal 360 V"]
  wait(1s)
  expect tab.texts(css(".swaps li b")).size > 0
  tab.click("Play")
  wait(400ms)
  expect tab.is_visible("Pause")
}

test "a saved pack that uses a cell twice isn't opened, and the page says so" {
  tab = open_uneven()
  expect tab.count(css(".unread")) == 0
  saved = tab.stored(:unsent, "project") else ""
  tab.store(:unsent, "project", none)
  tab.store(
    each(test_tabs.TabStorageArea.unsent, :local),
    "project",
    saved.replace(`"cell":"B"`, `"cell":"A"`),
  )
  tab.reload()
  expect tab.count(css(".unread")) == 1 and verdict(tab)[0] == "OC-116 ends the discharge"
}

test "random use doesn't break the page" {
  set_time_limit(5m)
  open_uneven().run_random_steps(120)
}
