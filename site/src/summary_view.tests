import test_tabs { css, open_blank_tab }
import ./cell { Cell }
import ./helpers { alike, tray_of }
import ./page_helpers { enter, figure, open_uneven, open_with, runtime, verdict }

with test_tabs

test "the verdict and the figures are as worked out by hand" {
  tab = open_uneven()
  expect verdict(tab) == [
    "A ends the discharge",
    "It sits at S2-P2, and reaches the limit after 54 min 00 s, with 2.00 Ah stranded in 2 other cells.",
  ]
  expect tab.texts(css(".figures dt")) == ["Runtime", "Delivered", "Stranded", "Highest load"]
  expect figure(tab, "Runtime") == ["54 min 00 s", "at 5 A"]
  expect figure(tab, "Delivered") == ["4.50 Ah", "at a nominal 7.2 V"]
  expect figure(tab, "Stranded") == ["18.2%", "of the cells' usable 11.00 Ah"]
  expect figure(tab, "Highest load") == ["2.00 C", "4.00 A in A"]

  tab.click("S2-P2")
  expect tab.texts(css(".inspector header p")) == ["S2-P2 · 2000 mAh · 20.0 mΩ · 3.6 V"]
}

test "the load and the limit change the runtime, and a bad entry changes nothing" {
  tab = open_with(alike("AB"), "(AB)", Conditions { load: 3.0 })
  expect verdict(tab) == [
    "2 cells end the discharge together",
    "They reach the limit after 1 h 00 min 00 s, and no charge is stranded.",
  ]
  enter(tab, "Load (A)", "1.5")
  enter(tab, "Limit (% SOC)", "25")
  expect runtime(tab) == "1 h 30 min 00 s"
  for bad in ["0", "-2", "lots", ""] { enter(tab, "Load (A)", bad) }
  enter(tab, "Limit (% SOC)", "100")
  expect runtime(tab) == "1 h 30 min 00 s"
}

test "a load that sags a cell too far gets a warning" {
  tab = open_uneven()
  expect tab.count(css(".sag")) == 0
  enter(tab, "Load (A)", "100")
  expect tab.count(css(".sag")) == 1
}

test "a mismatch is refused by name, and gets no figures" {
  tray = tray_of([
    ("A", 3000, 30, 3600), ("B", 3000, 30, 3600), ("C", 3000, 30, 3600), ("L", 3000, 30, 3200),
  ])
  tab = open_with(tray, "([(AB)(CL)][])", Conditions { load: 3.0 })
  expect verdict(tab)[..3] == [
    "This pack is refused",
    "S1 has 7.2 V (S1-P1) in parallel with 6.8 V (S1-P2).",
    "S2 is empty. Put a cell in it, or remove it.",
  ]
  expect tab.count(css(".figures")) == 0
}

test "a long refusal counts what it leaves out, and no group around a fault is given a voltage" {
  var tray = alike("ABCDE")
  tray["L"] = Cell { ..tray["A"], nominal: 3200 }
  tab = open_with(tray, "([ABCDEL][][][][][])", Conditions { load: 3.0 })
  expect verdict(tab)[1] == "S1 has 3.6 V (A, B and 3 more) in parallel with 3.2 V (L)."
  expect verdict(tab)[4..6] == ["S4 is empty. Put a cell in it, or remove it.", "And 2 more."]
  expect tab.texts(css(".group .name"))[0] == "Pack refused"
}

// An empty 3.6 V cell is at 2.81 V on the flat curve and 3.00 V on the others, less 3 A × 30 mΩ.
test "the curve sets the voltage, and the limit is shaded on each cell" {
  tab = open_with(alike("A"), "(A)", Conditions { load: 3.0, curve: :straight })
  expect tab.texts(css(".clock")) == ["1 h 00 min 00 s · 2.91 V"]
  tab.type("Voltage curve", "Flat, like LFP")
  expect tab.texts(css(".clock")) == ["1 h 00 min 00 s · 2.72 V"]
  enter(tab, "Limit (% SOC)", "25")
  expect tab.attribute(css(".reserve"), "style") == "width: 25%;"
}

test "a bad entry stays through other changes, and goes when Undo changes its value" {
  tab = open_uneven()
  enter(tab, "Load (A)", "4")
  tab.type("Load (A)", "0")
  expect tab.count(css(".conditions p")) == 0
  enter(tab, "Limit (% SOC)", "10")
  expect tab.texts(css(".conditions p")) == ["The load has to be from 0.01 to 10,000 A."]
  tab.click("Undo")
  expect tab.value("Load (A)") == "0" and tab.value("Limit (% SOC)") == "0"
  tab.click("Undo")
  expect tab.value("Load (A)") == "5" and tab.count(css(".conditions p")) == 0
}

test "a load may be typed in full-width digits, or with the decimal mark of one's language" {
  tab = open_blank_tab()
  tab.set_language("de")
  tab.visit("/")
  for (typed, shown) in [("８", "at 8 A"), (" 2,5 ", "at 2.5 A")] {
    enter(tab, "Load (A)", typed)
    expect figure(tab, "Runtime")[1] == shown and tab.count(css(".conditions p")) == 0
  }
}

test "a bad load or limit is told what's allowed, and the figures stay" {
  tab = open_uneven()
  enter(tab, "Limit (% SOC)", "10")
  enter(tab, "Load (A)", "0")
  expect tab.is_visible("The load has to be from 0.01 to 10,000 A.")
  expect figure(tab, "Runtime") == ["48 min 00 s", "at 5 A"]
  enter(tab, "Load (A)", "5")
  expect not tab.is_visible("The load has to be from 0.01 to 10,000 A.")
  for bad in ["95", "2.5", "10.0"] {
    enter(tab, "Limit (% SOC)", bad)
    expect tab.is_visible("The limit has to be a whole number from 0 to 90.")
    expect figure(tab, "Runtime") == ["48 min 00 s", "at 5 A"]
  }
}
