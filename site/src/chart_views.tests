import test_tabs { css }
import ./discharge { Conditions }
import ./helpers { alike, is_near }
import ./page_helpers { open_uneven, open_with }

with test_tabs

// The axis runs from 1 A at the bottom to 5 A at the top, so each amp is 25 units.
test "the load chart draws each cell from its own currents" {
  tab = open_uneven()
  expect tab.texts(css(".loads .rule")) == ["1", "2", "3", "4", "5"]
  expect tab.texts(css(".loads .along"))
    == ["0 min", "10 min", "20 min", "30 min", "40 min", "50 min"]
  lines = (tab.attribute(css("path.other"), "d") else "").split('M')
    .list()[1..]
    .map(line => "{line.cut('L').0} to {line.cut_last('L').1 else ""}")
  expect lines
    == ["0.00,0.00 to 100.00,0.00", "0.00,100.00 to 100.00,50.01", "0.00,25.00 to 100.00,74.99"]
  expect (tab.attribute(css("path.first"), "d") else "").starts_with("M0.00,25.00L")
}

test "a click near a line picks its cell" {
  tab = open_uneven()
  tab.click(css(".loads svg"))
  expect tab.texts(css(".inspector h3")) == ["B"] and tab.texts(css(".keys span")) == ["A", "B"]
  expect (tab.attribute(css("path.picked"), "d") else "").starts_with("M0.00,100.00L")
}

// The pair hasn't quite settled at the end, so B is left with 500 mAh × (1 − e⁻⁹).
test "each bar is as tall as its cell's stranded charge" {
  tab = open_uneven()
  expect tab.texts(css(".stranded .rule")) == ["0", "500", "1000", "1500"]
  expect tab.texts(css(".stranded .along")) == ["S1", "S2"]
  for (cell, height) in [
    ("C at S1: 1499.9", "100%"), ("B at S2-P1: 499.9", "33.3%"), ("A at S2-P2: 0.0", " 0%"),
  ] {
    expect (tab.attribute(css(".bar[data-tip^='{cell}'] span"), "style") else "").contains(height)
  }
}

test "a line marks the moment that's on show" {
  tab = open_with(alike("A"), "(A)", Conditions { load: 1.0 })
  tab.type("Moment of the discharge", "100")
  style = tab.attribute(css(".now"), "style") else ""
  expect is_near(style.replace("left: ", "").replace("%;", "").to_float() else 0.0, 50.0, 0.01)
}
