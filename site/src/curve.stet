// How a cell's open-circuit voltage falls as it empties. A `level` is its state of charge, from 0
// to 1, and voltages are fractions of its nominal one, so a curve suits a cell of any voltage.

// The voltage is base + tilt × level + bow × level² − knee ÷ (level + knee_width). For 3.6 V cells,
// the first and last run from 4.2 V to 3.0 V. For 3.2 V cells, the second runs from 3.36 V to 2.5
// V.
pub table Curve | label: Str         | base: F64 | tilt: F64 | bow: F64 | knee: F64 {
  sloped        | "Sloped, like NMC" | 0.996     | 0.02      | 0.157    | 0.0065
  flat          | "Flat, like LFP"   | 1.04      | 0.02      | 0.0      | 0.0104
  straight      | "A straight line"  | 5.0 / 6.0 | 1.0 / 3.0 | 0.0      | 0.0
}

const knee_width = 0.04

pub fn Curve.voltage(self, level: F64) -> F64 {
  @base + @tilt * level + @bow * level * level - @knee / (level + knee_width)
}

// How fast the voltage rises with the level.
pub fn Curve.slope(self, level: F64) -> F64 {
  @tilt + 2.0 * @bow * level + @knee / ((level + knee_width) * (level + knee_width))
}

test "each curve begins and ends where its cells do" {
  for (curve, nominal, full, empty) in [
    (Curve.sloped, 3.6, 4.2, 3.0),
    (:flat, 3.2, 3.36, 2.5),
    (:straight, 3.6, 4.2, 3.0),
  ] {
    expect (curve.voltage(1.0) * nominal - full).abs() < 0.005
    expect (curve.voltage(0.0) * nominal - empty).abs() < 0.005
  }
}

test "the slope is the voltage's own, and is never flat" (curve: Curve, step: u8) {
  level = F64(step) / 255.0
  rise = (curve.voltage(level + 1e-7) - curve.voltage(level)) / 1e-7
  expect rise > 0.0 and (rise - curve.slope(level)).abs() < 1e-4
}
