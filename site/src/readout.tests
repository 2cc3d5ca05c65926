import ./discharge { Conditions }
import ./helpers { is_near, long_string }

test "each cell of a long string shows its own level, and only the smallest is marked" {
  run = Run.of(long_string(200), Conditions { load: 2.0 })
  shown = readouts(run, Outcome.of(run), run.end())
  expect shown.size == 201 and shown[:group(1)] == Readout { amps: 2.0 }
  for index in 0..200 {
    readout = shown[:cell("K{index}")]
    expect readout.amps == 2.0 and readout.is_first == (index == 0)
    expect readout.level is some(level) and is_near(level, F64(index) / F64(200 + index), 1e-9)
  }
}
