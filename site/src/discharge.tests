import ./cell { MicroampHours, Microohms, Tray }
import ./helpers { circuit_of, is_near, tray_of }

test "in series, the smallest cell ends the run, and a limit ends it sooner" {
  tray = tray_of([("A", 3000, 30, 3600), ("B", 2400, 20, 3600), ("C", 3200, 90, 3200)])
  run = Run.of(circuit_of(tray, "(ABC)"), Conditions { load: 2.0 })
  expect is_near(run.end().hours, 1.2, 1e-9)
  for index, level in [0.2, 0.0, 0.25] { expect is_near(run.end().levels[index], level, 1e-9) }

  limited = Run.of(circuit_of(tray, "(ABC)"), Conditions { load: 2.0, limit: 25 })
  expect is_near(limited.end().hours, 0.9, 1e-9)
}

// On the straight curve, two cells have an exact answer. They start by sharing by resistance, and
// settle to sharing by capacity with a time constant of (Ra + Rb) ÷ (1.2 V ÷ Qa + 1.2 V ÷ Qb).
test "two cells in parallel follow the exact answer" {
  tray = tray_of([("A", 2000, 20, 3600), ("B", 3000, 80, 3600)])
  run = Run.of(circuit_of(tray, "[AB]"), Conditions { load: 5.0, curve: :straight })
  expect run.frames[0].amps == [4.0, 1.0]
  for frame in run.frames {
    expect is_near(frame.amps[0], 2.0 + 2.0 * (-frame.hours / 0.1).exp(), 0.02)
  }

  // B lags by (3 A × 80 mΩ − 2 A × 20 mΩ) ÷ 1.2 V, so a sixth of it is left.
  expect is_near(run.end().levels[1], 1.0 / 6.0, 1e-4) and is_near(run.end().hours, 0.9, 1e-4)
}

// A plain model that shares no code with the solver. It takes tiny explicit steps, for two strings
// of two cells, and returns the hours and the levels at the end.
fn slow_strings(cells: [Cell], conditions: Conditions) -> (F64, List<F64>) {
  var levels = List.filled(4, 1.0), hours = 0.0
  step = 5e-5
  while levels.all(level => level > F64(conditions.limit) / 100.0) {
    volts = List.filled_by(4, at => 3.6 * conditions.curve.voltage(levels[at]))
    (left, right) = (cells[0].ohms() + cells[1].ohms(), cells[2].ohms() + cells[3].ohms())
    amps = (volts[0] + volts[1] - volts[2] - volts[3] + conditions.load * right) / (left + right)
    for at in 0..4 {
      levels[at] -= (if at < 2 { amps } else { conditions.load - amps }) * step
        / cells[at].amp_hours()
    }

    hours += step
  }

  (hours, levels)
}

test "two strings end where a slow, plain model does" {
  conditions = Conditions {
    load: 6.0,
    limit: each(0, 15),
    curve: each(Curve.sloped, :flat, :straight),
  }

  tray = tray_of([
    ("A", 3000, 25, 3600), ("B", 2600, 60, 3600), ("C", 3300, 30, 3600), ("D", 2900, 18, 3600),
  ])
  run = Run.of(circuit_of(tray, "[(AB)(CD)]"), conditions)
  (hours, levels) = slow_strings(tray.values(), conditions)
  expect is_near(run.end().hours, hours, 0.001)
  for index, level in levels { expect is_near(run.end().levels[index], level, 0.002) }
}

test "any cells give a run that ends at the limit, and that accounts for their charge" (
  measured: [(MicroampHours, Microohms); 5],
  conditions: Conditions,
  shape: u8,
) {
  var tray = Tray()
  for index, (capacity, resistance) in measured {
    tray["ABCDE"[index..index + 1]] = Cell { capacity, resistance, nominal: 3600 }
  }

  sketch = ["[ABCDE]", "([AB][CDE])", "[(AB)([CD]E)]"][shape % 3]
  run = Run.of(circuit_of(tray, sketch), conditions)
  expect run.frames.size < 2000
  expect run.end().levels.any(level => is_near(level, conditions.floor(), 1e-9))
  for index, cell in tray.values() {
    var given = 0.0
    for at in 1..run.frames.size {
      given += run.frames[at].amps[index] * (run.frames[at].hours - run.frames[at - 1].hours)
      expect conditions.floor() <= run.frames[at].levels[index] <= 1.001
    }

    expect is_near(1.0 - given / cell.amp_hours(), run.end().levels[index], 1e-6)
  }
}
