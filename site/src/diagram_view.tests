import test_tabs { css, wait }
import ./discharge { Conditions }
import ./helpers { tray_of }
import ./page_helpers { open_uneven, open_with }

with test_tabs

const slider = "Moment of the discharge"

test "the diagram shows the end of the run, and goes back to its start" {
  tab = open_uneven()
  expect tab.texts(css(".battery b")) == ["C", "B", "A"]
    and tab.texts(css(".battery.first b")) == ["A"]
  expect tab.texts(css(".group .name")) == ["Pack 5.00 A", "S2 5.00 A"]
  expect tab.texts(css(".battery .amps")) == ["5.00 A", "3.00 A", "2.00 A"]
  expect tab.texts(css(".battery .level")) == ["25.0%", "16.7%", "0.0%"]

  // C is at 3.3 V less 0.05, and the pair at 3.0 V less 0.04.
  expect tab.texts(css(".clock")) == ["54 min 00 s · 6.21 V"]
  tab.type(slider, "0")
  expect tab.texts(css(".battery .amps")) == ["5.00 A", "1.00 A", "4.00 A"]
  expect tab.texts(css(".clock")) == ["0 s · 8.27 V"]
  expect tab.count(css(`.fill[style*="100%"]`)) == 3
  expect tab.count(css(`.meter [style*="80%"]`)) == 1
}

// The strings have 30 mΩ and 90 mΩ, so they begin by sharing 3 to 1.
test "each string shows its own current, and the two add up to the load" {
  tray = tray_of([
    ("A", 3000, 10, 3600), ("B", 3000, 20, 3600), ("C", 3000, 30, 3600), ("D", 3000, 60, 3600),
  ])
  tab = open_with(tray, "[(AB)(CD)]", Conditions { load: 0.8 })
  tab.type(slider, "0")
  expect tab.texts(css(".group .name")) == ["Pack 0.800 A", "P1 0.600 A", "P2 0.200 A"]
  expect tab.texts(css(".battery .amps")) == ["0.600 A", "0.600 A", "0.200 A", "0.200 A"]
}

test "Play runs from the start, pauses, and stops by itself at the end" {
  set_time_limit(120s)
  tab = open_uneven()
  tab.click("Play")
  wait(2s)
  tab.click("Pause")
  paused = tab.value(slider)
  wait(2s)
  expect tab.value(slider) == paused and paused is "49" | "50"
  tab.click("Play")
  wait(7s)
  expect tab.is_visible("Play") and tab.value(slider) == "200"
}

test "a refused pack is drawn with its voltages, and with no currents" {
  tray = tray_of([("A", 3000, 30, 3600), ("B", 3000, 30, 3600), ("L", 3000, 30, 3200)])
  tab = open_with(tray, "(A[BL])", Conditions { load: 3.0 })
  expect tab.texts(css(".battery .rating")) == ["3.6 V", "3.6 V", "3.2 V"]
  expect tab.texts(css(".faulty > .name")) == ["S2 refused"]
  expect tab.count(css(".battery .amps")) == 0 and not tab.is_visible("Play")
}

test "on a phone, a long serial number fits its cell, and picking it doesn't scroll it away" {
  tab = open_uneven()
  tab.resize(390, 800)
  tab.click("Edit the tray")
  tab.type(css("textarea"), "INR21700M50-K26A100037 3000 30")
  tab.click("Use these cells")
  tab.click("Build the pack")
  tab.click(css(".battery"))
  wait(1s)
  (name, level) = (tab.bounding_box(css(".battery b")), tab.bounding_box(css(".battery .level")))
  expect not tab.overflows_horizontally(css(".battery b")) and name.x + name.width <= level.x
  expect 0.0 < name.y < 800.0
}
