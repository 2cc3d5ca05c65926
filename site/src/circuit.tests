import ./helpers { bench_of, tray_of }

// A to D are 3.6 V, L and M are 3.2 V, N is 3.601 V and X is 7.2 V.
fn mixed(sketch: Str) -> Bench {
  tray = tray_of([
    ("A", 3000, 30, 3600), ("B", 3000, 30, 3600), ("C", 3000, 30, 3600), ("D", 3000, 30, 3600),
    ("L", 3000, 30, 3200), ("M", 3000, 30, 3200), ("N", 3000, 30, 3601), ("X", 3000, 30, 7200),
  ])

  bench_of(tray, sketch)
}

fn faults_in(sketch: Str) -> List<Fault> {
  bench = mixed(sketch)
  faults(bench.pack, bench.tray)
}

test "branches with equal sums are accepted, whatever they're made of" {
  sketch = each("(AL)", "([AB][LM])", "[(AL)(MB)]", "[(AB)X]", "[([AB]C)X]")
  expect Circuit.of(mixed(sketch)) is not none
}

test "branches that differ are refused, even by a millivolt or deep inside" {
  expect faults_in("[AN]") == [:mismatch(1, [3600, 3601])]
  expect faults_in("[(AB)C]") == [:mismatch(1, [7200, 3600])]
  expect faults_in("(A[B([CDL])])") == [:mismatch(4, [3600, 3600, 3200])]
  expect Circuit.of(mixed("(A[B([CDL])])")) is none
}

test "an empty group is refused, since it would be a gap or a short" {
  expect faults_in("()") == [:empty(1)]
  expect faults_in("(A[]B)") == [:empty(2)]
  expect faults_in("[A()]") == [:empty(2), :mismatch(1, [3600, 0])]
}
