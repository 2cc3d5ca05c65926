import test_tabs { BrowserTab, css, wait }
import ./discharge { Conditions }
import ./helpers { lettered, tray_of }
import ./page_helpers { enter, figure, open_uneven, open_with, runtime, saved_pack }

with test_tabs

// In series, the smallest cell sets the runtime. That's 2 h now, 2.5 h without A, and 3 h without
// B.
fn weak_string() -> BrowserTab {
  tray = lettered([2000, 2500, 3000, 3300, 3100])
  tab = open_with(tray, "(ABC)", Conditions { load: 1.0 })
  wait(1s)
  tab
}

test "the swaps are listed with their gains, and making them keeps the promise" {
  tab = weak_string()
  expect tab.texts(css(".promise"))
    == ["2 swaps would make it last 3 h 00 min 00 s, which is 50.0% longer."]
  expect tab.texts(css(".swaps li"))
    == ["A S1 with D Spare +30 min 00 s", "B S2 with E Spare +30 min 00 s"]
  tab.hover(css(".swaps li b", text: "B"))
  expect tab.texts(css(".battery.proposed b")) == ["B"]
  tab.click("Make all the swaps")
  wait(1s)
  expect saved_pack(tab) == "(DEC)" and runtime(tab) == "3 h 00 min 00 s"
  expect tab.is_visible("No swap to propose") and tab.count(css(".battery.proposed")) == 0
  tab.click("Undo")
  expect saved_pack(tab) == "(ABC)"
}

test "swaps can be made one at a time" {
  tab = weak_string()
  tab.click("Only the first")
  wait(1s)
  expect saved_pack(tab) == "(DBC)"
  tab.click("Make the swap")
  expect saved_pack(tab) == "(DEC)"
}

test "a proposal goes as soon as what it was for has changed" {
  tab = weak_string()
  enter(tab, "Load (A)", "2")
  expect tab.count(css(".promise")) == 0
  wait(1s)
  expect tab.texts(css(".promise b")) == ["1 h 30 min 00 s"]
  tab.click("Use spares")
  wait(1s)
  expect tab.is_visible("No swap to propose")
}

test "a corrected measurement brings a new proposal, though the outline is the same" {
  tab = weak_string()
  tab.click("Edit the tray")
  tab.type(css("textarea"), tab.value(css("textarea")).replace("3100", "1000"))
  tab.click("Use these cells")
  wait(1s)
  expect tab.texts(css(".swaps li")) == ["A S1 with D Spare +30 min 00 s"]
}

test "a proposal says how even the pack is now, and would be" {
  tab = open_uneven()
  enter(tab, "Limit (% SOC)", "10")
  wait(1s)
  expect tab.texts(css(".swaps li b")) == ["A", "D"]
  expect tab.texts(css(".prospect"))
    == ["The capacity spread goes from 18.2% to 8.7%, and the highest load from 2.00 C to 1.33 C."]
  tab.click("Make the swap")
  expect figure(tab, "Highest load")[0] == "1.33 C" and tab.count(css(".prospect")) == 0
}

// The string goes from 2,000, 2,500 and 3,000 mAh to 3,300, 3,100 and 3,000.
test "the figures are those after all the swaps, and not after the first" {
  expect weak_string().texts(css(".prospect"))
    == ["The capacity spread goes from 40.0% to 9.6%, and the highest load from 0.50 C to 0.33 C."]
}

test "a pack of one part has no spread to give" {
  tray = lettered([2000, 2500])
  tab = open_with(tray, "(A)", Conditions { load: 1.0 })
  wait(1s)
  expect tab.texts(css(".prospect")) == ["The highest load goes from 0.50 C to 0.40 C."]
}

test "a cell of high resistance is swapped out, if spares may be used" {
  tray = tray_of([("A", 3000, 30, 3600), ("B", 3000, 200, 3600), ("C", 2500, 30, 3600)])
  tab = open_with(tray, "[AB]", Conditions { load: 6.0 })
  wait(1s)
  expect tab.texts(css(".swaps li")) == ["B P2 with C Spare +10 min 08 s"]
  expect tab.texts(css(".promise b")) == ["54 min 56 s"]
  tab.click("Use spares")
  wait(1s)
  expect tab.is_visible("No swap to propose")
}

test "a swap that only gains with the next one is marked as paying off later" {
  tray = lettered([2000, 2000, 2000, 2000, 3000, 3000, 3000, 3000])
  tab = open_with(tray, "([AB][CD][EF][GH])", Conditions { load: 5.0 })
  wait(1s)
  expect runtime(tab) == "48 min 00 s" and tab.texts(css(".promise b")) == ["59 min 53 s"]
  expect tab.texts(css(".swaps li b")) == ["A", "H", "C", "E"]
  expect tab.texts(css(".swaps li .gain")) == ["pays off later", "+11 min 53 s"]
}

test "a swap that loses time by itself is proposed with the one that it's for, and shows its loss" {
  tray = lettered([2000, 3000, 2000, 3000, 2000, 3000, 2000, 3000])
  tab = open_with(tray, "[(ABCD)(EFGH)]", Conditions { load: 5.0 })
  wait(1s)
  expect runtime(tab) == "48 min 00 s"
  expect tab.texts(css(".promise b")) == ["59 min 53 s"]
  expect tab.texts(css(".swaps li .gain")) == ["−2 min 51 s", "+14 min 44 s"]
  tab.click("Only the first")
  wait(1s)
  expect runtime(tab) == "45 min 09 s"
  tab.click("Make the swap")
  wait(1s)
  expect saved_pack(tab) == "[(FBHD)(EAGC)]" and runtime(tab) == "59 min 53 s"
  expect tab.is_visible("No swap to propose")
}

test "groups of one part don't change what's proposed for two strings" {
  set_time_limit(120s)
  tray = lettered([2000, 2000, 2000, 2000, 3000, 3000, 3000, 3000])
  tab = open_with(tray, each("[(AB)(CD)]", "[(A(B))([C]D)]"), Conditions { load: 5.0 })
  wait(1s)
  expect tab.texts(css(".swaps li b")) == ["A", "E", "B", "F", "C", "G", "D", "H"]
  expect tab.texts(css(".promise b")) == ["1 h 12 min 00 s"]
  expect tab.texts(css(".swaps li .gain"))
    == ["−1 min 41 s", "+13 min 34 s", "−3 min 06 s", "+15 min 13 s"]
}
