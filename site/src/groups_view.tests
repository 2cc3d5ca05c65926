import test_tabs { css, open_tab }
import ./page_helpers { enter, group_rows, open_joined, open_uneven, reject, verdict }

with test_tabs

test "the examples' groups are as worked out by hand" {
  tab = open_tab("/")
  tab.click("Groups")
  expect tab.texts(css("tbody button")) == ["Pack", "S1", "S2", "S3", "S4", "S5", "S6"]
  expect group_rows(tab)[0] == "Pack 21.6 10923 55.082 15.5% 50.1% S4"
  expect group_rows(tab)[4] == "S4 3.6 10923 11.567 21.9% 40.8%"
  enter(tab, "Most resistance (mΩ)", "48.4")
  expect group_rows(tab)[4].starts_with("S4 3.6 8443 ")
  tab.click("Undo")
  tab.click("Examples")
  tab.click("Two nested strings")
  rows = group_rows(tab)
  expect rows.size == 11 and rows[0].starts_with("Pack 14.4 19002 21.338 ")
  expect rows[6].starts_with("P2 14.4 9301 44.547 ") and rows[6].ends_with("% P2-S1")
}

test "capacities aren't rounded, and every part that ties for the smallest is named" {
  tab = open_joined("A 2000.125 10\nB 5000.5 20\nC 2000.125 60", :series)
  tab.click("Groups")
  expect group_rows(tab) == ["Pack 10.8 2000.125 90.000 100.0% 166.7% A, C"]
}

test "a long list of ties is shown whole" {
  serials = List.filled_by(60, index => "KR2701A00000{index}")
  tab = open_joined(serials.map(serial => "{serial} 2000 30\n").join("") + "Z 3000 30", :series)
  tab.click("Groups")
  expect tab.texts(css(".names")) == [serials.join(", ")]
  expect not tab.overflows_horizontally(css("tbody td"))
}

test "a group of one part has no spreads, and an unfinished pack has no table" {
  tab = open_uneven()
  tab.click("Groups")
  reject(tab, "A")
  expect group_rows(tab) == ["Pack 7.2 3000 90.000 66.7% 155.6% S2", "S2 3.6 3000 80.000"]
  reject(tab, "B")
  expect tab.count(css("table")) == 0 and verdict(tab)[0] == "This pack is refused"
}

test "a pack with unlike voltages in parallel has no table" {
  tab = open_joined("L1 3000 20 3.2\nN1 3000 20 3.6", :parallel)
  tab.click("Groups")
  expect tab.count(css("table")) == 0 and verdict(tab)[0] == "This pack is refused"
}
