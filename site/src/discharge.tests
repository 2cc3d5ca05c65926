import ./cell { MicroampHours, Microohms, Tray }
import ./helpers { any_circuit, circuit_of, is_near, tray_of }
import ./layout { Part }

test "in series, the smallest cell ends the run, and a limit ends it sooner" {
  tray = tray_of([("A", 3000, 30, 3600), ("B", 2400, 20, 3600), ("C", 3200, 90, 3200)])
  run = Run.of(circuit_of(tray, "(ABC)"), Conditions { load: 2.0 })
  expect is_near(run.end().hours, 1.2, 1e-9)
  for index, level in [0.2, 0.0, 0.25] { expect is_near(run.end().levels[index], level, 1e-9) }

  limited = Run.of(circuit_of(tray, "(ABC)"), Conditions { load: 2.0, limit: 25 })
  expect is_near(limited.end().hours, 0.9, 1e-9)
}

// On the straight curve, two cells have an exact answer. They start by sharing by resistance, and
// settle to sharing by capacity with a time constant of (Ra + Rb) ÷ (1.2 V ÷ Qa + 1.2 V ÷ Qb).
test "two cells in parallel follow the exact answer" {
  tray = tray_of([("A", 2000, 20, 3600), ("B", 3000, 80, 3600)])
  run = Run.of(circuit_of(tray, "[AB]"), Conditions { load: 5.0, curve: :straight })
  expect run.frames[0].amps == [4.0, 1.0]
  for frame in run.frames {
    expect is_near(frame.amps[0], 2.0 + 2.0 * (-frame.hours / 0.1).exp(), 0.02)
  }

  // B lags by (3 A × 80 mΩ − 2 A × 20 mΩ) ÷ 1.2 V, so a sixth of it is left.
  expect is_near(run.end().levels[1], 1.0 / 6.0, 1e-4) and is_near(run.end().hours, 0.9, 1e-4)
}

// A plain model that shares no code with the solver. It takes tiny explicit steps, for two strings
// of two cells, and returns the hours and the levels at the end.
fn slow_strings(cells: [Cell], conditions: Conditions) -> (F64, List<F64>) {
  var levels = List.filled(4, 1.0), hours = 0.0
  step = 5e-5
  while levels.all(level => level > F64(conditions.limit) / 100.0) {
    volts = List.filled_by(4, at => 3.6 * conditions.curve.voltage(levels[at]))
    (left, right) = (cells[0].ohms() + cells[1].ohms(), cells[2].ohms() + cells[3].ohms())
    amps = (volts[0] + volts[1] - volts[2] - volts[3] + conditions.load * right) / (left + right)
    for at in 0..4 {
      levels[at] -= (if at < 2 { amps } else { conditions.load - amps }) * step
        / cells[at].amp_hours()
    }

    hours += step
  }

  (hours, levels)
}

test "two strings end where a slow, plain model does" {
  conditions = Conditions {
    load: 6.0,
    limit: each(0, 15),
    curve: each(Curve.sloped, :flat, :straight),
  }

  tray = tray_of([
    ("A", 3000, 25, 3600), ("B", 2600, 60, 3600), ("C", 3300, 30, 3600), ("D", 2900, 18, 3600),
  ])
  run = Run.of(circuit_of(tray, "[(AB)(CD)]"), conditions)
  (hours, levels) = slow_strings(tray.values(), conditions)
  expect is_near(run.end().hours, hours, 0.001)
  for index, level in levels { expect is_near(run.end().levels[index], level, 0.002) }
}

test "any cells give a run that ends at the limit, and that accounts for their charge" (
  measured: [(MicroampHours, Microohms); 5],
  conditions: Conditions,
  shape: u8,
) {
  var tray = Tray()
  for index, (capacity, resistance) in measured {
    tray["ABCDE"[index..index + 1]] = Cell { capacity, resistance, nominal: 3600 }
  }

  sketch = ["[ABCDE]", "([AB][CDE])", "[(AB)([CD]E)]"][shape % 3]
  run = Run.of(circuit_of(tray, sketch), conditions)
  expect run.frames.size < 2000
  expect run.end().levels.any(level => is_near(level, conditions.floor(), 1e-9))
  for index, cell in tray.values() {
    var given = 0.0
    for at in 1..run.frames.size {
      given += run.frames[at].amps[index] * (run.frames[at].hours - run.frames[at - 1].hours)
      expect conditions.floor() <= run.frames[at].levels[index] <= 1.001
    }

    expect is_near(1.0 - given / cell.amp_hours(), run.end().levels[index], 1e-6)
  }
}

// Works out a part's volts and amps from its cells' own figures alone, and expects Kirchhoff's laws
// to hold on the way. On the straight curve, a 3.6 V cell rests at 3 V + 1.2 V × its level.
fn terminals(part: Part, tray: Tray, frame: Frame, edit next: Size) -> (F64, F64) {
  :group(group) = part else {
    (level, amps) = (frame.levels[next], frame.amps[next])
    ohms = F64(tray["K{next}"].resistance) / 1e6
    next += 1
    return (3.0 + 1.2 * level - amps * ohms, amps)
  }

  var (volts, amps) = terminals(group.parts[0], tray, frame, edit next)
  for inner in group.parts[1..] {
    (own_volts, own_amps) = terminals(inner, tray, frame, edit next)
    if group.wiring == :series {
      expect is_near(own_amps, amps, 1e-9)
      volts += own_volts
    } else {
      expect is_near(own_volts, volts, 1e-6)
      amps += own_amps
    }
  }

  (volts, amps)
}

// The proofs show that currents add up, and this shows that the shares are right. The last step is
// left out, since it's cut short of the levels that its currents were worked out for.
test "however a pack is nested, its parallel branches stay at one voltage" (
  seed: u32,
  limit: Percent,
) {
  circuit = any_circuit(seed)
  run = Run.of(circuit, Conditions { load: 7.5, limit, curve: :straight })
  for frame in run.frames[..run.frames.size - 1] {
    var next: Size = 0
    (volts, amps) = terminals(:group(circuit.bench.pack), circuit.bench.tray, frame, edit next)
    expect is_near(amps, 7.5, 1e-9) and is_near(volts, run.volts_at(frame), 1e-6)
  }
}

// X is two of B in one can. So this is the pair above, with every voltage and resistance doubled.
test "a cell of twice the voltage shares with a string just as two cells would" {
  tray = tray_of([
    ("A", 2000, 20, 3200), ("B", 3000, 80, 3200), ("C", 2000, 20, 3200), ("X", 3000, 160, 6400),
  ])
  conditions = Conditions { load: 5.0, curve: each(Curve.sloped, :flat, :straight) }
  pair = Run.of(circuit_of(tray, "[AB]"), conditions)
  doubled = Run.of(circuit_of(tray, "[(AC)X]"), conditions)
  expect doubled.frames.size == pair.frames.size
  for at, frame in doubled.frames {
    expect is_near(frame.amps[2], pair.frames[at].amps[1], 1e-6)
    expect is_near(doubled.volts_at(frame), 2.0 * pair.volts_at(pair.frames[at]), 1e-6)
  }
}
