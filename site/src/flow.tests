import ./helpers { pack_of }

fn source(volts: F64, ohms: F64) -> Source { Source { volts, ohms } }

test "full cells in parallel share in inverse proportion to their resistances" {
  (flow, volts) = solve(pack_of("[AB]"), [source(4.2, 0.02), source(4.2, 0.06)], nanoamps(4.0))
  expect flow.cell_amps() == [3.0, 1.0]
  expect (volts - 4.14).abs() < 1e-9
}

test "a fuller cell charges its neighbor when there's no load" {
  (flow, _) = solve(pack_of("[AB]"), [source(4.0, 0.05), source(3.8, 0.05)], 0)
  expect flow.cell_amps() == [2.0, -2.0]
}

test "a string takes its share by its whole resistance, and divides that again" {
  // The string has 0.01 + 0.02 Ω, against D's 0.06 Ω, so it takes 6 of the 9 A.
  sources = [source(4.0, 0.01), source(4.0, 0.03), source(4.0, 0.06), source(8.0, 0.06)]
  (flow, volts) = solve(pack_of("[(A[BC])D]"), sources, nanoamps(9.0))
  expect flow.cell_amps() == [6.0, 4.0, 2.0, 3.0]
  expect flow.parts[0].parts[1].amps() == 6.0 and flow.amps() == 9.0
  expect (volts - 7.82).abs() < 1e-9
}

// The proof would hold even if the last branch were handed a wrong remainder. This wouldn't.
test "every branch in parallel is at the same voltage" (
  first: (u8, u8),
  rest: List<(u8, u8)>,
  load: u16,
) {
  sources = ([first] + rest).map(
    ((charge, wear)) => source(3.0 + F64(charge) / 200.0, 0.001 + F64(wear) / 1000.0)
  )
  pack = Group { number: 1, wiring: :parallel, parts: sources.map(_ => Part.cell("")) }
  (flow, volts) = solve(pack, sources, nanoamps(F64(load) / 100.0))
  for index, amps in flow.cell_amps() {
    expect (sources[index].volts - amps * sources[index].ohms - volts).abs() < 1e-8
  }
}
