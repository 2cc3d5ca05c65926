import test_tabs { css, open_tab }
import ./page_helpers { enter, open_uneven, verdict }

with test_tabs

test "an example replaces the project, and Undo and Redo go back and forth" {
  tab = open_uneven()
  expect tab.is_disabled("Undo")
  tab.click("Examples")
  tab.click("An LFP cell among NMC")
  expect verdict(tab)[1] == "S2 has 3.6 V (NMC-04, NMC-05) in parallel with 3.2 V (LFP-01)."
  tab.press("control+z")
  expect verdict(tab)[0] == "A ends the discharge"
  tab.click("Redo")
  expect verdict(tab)[0] == "This pack is refused" and tab.is_disabled("Redo")
}

test "work outlasts a reload, and Undo can't erase what another tab did" {
  (first, second) = (open_tab("/"), open_tab("/"))
  enter(first, "Load (A)", "7")
  enter(second, "Limit (% SOC)", "15")
  expect first.value("Limit (% SOC)") == "15" and first.is_disabled("Undo")
  second.reload()
  expect second.value("Load (A)") == "7" and second.value("Limit (% SOC)") == "15"
}
