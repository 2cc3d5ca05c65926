// How numbers are written on the page.
import ./numbers { rounded }

// Writes a count of thousandths with no more decimals than it needs, as in "3012.4".
pub fn thousandths(count: Int) -> Text {
  var digits = "{count / 1000}.{(count % 1000).zero_pad(3)}"
  while digits.ends_with("0") { digits.truncate(digits.size - 1) }
  digits.strip_suffix(".") else digits
}

// Resistances keep one decimal even when it's 0, so that a column of them lines up.
pub fn with_a_decimal(value: F64) -> Text {
  if value == value.round() { value.to_fixed(1) } else { "{value}" }
}

// The fewest decimals that show all of these measurements in full.
pub fn decimals_needed(measurements: [F64]) -> Size {
  measurements.map(value => ("{value}".cut('.').1 else "").size).max() else 0
}

pub fn milliohms(microohms: Int) -> Text { with_a_decimal(F64(microohms) / 1e3) }

pub fn volts(millivolts: Int) -> Text { "{thousandths(millivolts)} V" }

// Two decimals, or more for the small numbers that small cells give. Numbers that are written to
// the same `scale` line up.
pub fn decimals(value: F64, scale: F64) -> Text {
  places = if scale >= 1.0 { 2 } else if scale >= 0.1 { 3 } else { 4 }
  written = value.to_fixed(places)
  if written.to_float() == 0.0 { 0.0.to_fixed(places) } else { written }
}

pub fn milliamp_hours(amp_hours: F64) -> Text { (amp_hours * 1000.0).to_fixed(1) }

pub fn percent(share: F64) -> Text { "{(share * 100.0).to_fixed(1)}%" }

pub fn duration(hours: F64) -> Text {
  seconds = rounded(hours * 3600.0)
  if seconds < 60 { return "{seconds} s" }
  if seconds < 3600 { return "{seconds / 60} min {(seconds % 60).zero_pad(2)} s" }
  "{(seconds / 3600).with_commas()} h {(seconds / 60 % 60).zero_pad(2)} min {(seconds % 60).zero_pad(2)} s"
}

expect [3_012_400, 3_000_000, 30, 0].map(thousandths) == ["3012.4", "3000", "0.03", "0"]
expect decimals(-0.001, 5.0) == "0.00" and decimals(0.01234, 0.05) == "0.0123"

expect [0.01, 0.9, 0.99999, 26.5].map(duration)
  == ["36 s", "54 min 00 s", "1 h 00 min 00 s", "26 h 30 min 00 s"]

test "no measurement is rounded by the decimals that its column needs" (counts: List<u32>) {
  values = counts.map(count => F64(count) / 1e3)
  places = decimals_needed(values)
  expect places <= 3 and values.all(value => value.to_fixed(places).to_float() == value)
}
