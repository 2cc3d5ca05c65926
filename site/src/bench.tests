import ./helpers { alike, bench_of, bounds_of, pack_of, sketch, tray_of, uneven }

fn two_pairs() -> Bench { bench_of(alike("ABCDE"), "([AB][CD])") }

test "a pack that repeats a cell, or has one that wasn't measured, isn't accepted" {
  expect Bench.of(alike("ABC"), pack_of("([AB][C])")) is not none
  expect Bench.of(alike("ABC"), pack_of("([AB][CA])")) is none
  expect Bench.of(alike("ABC"), pack_of("([AB][CZ])")) is none
}

test "a pack with two groups of one number isn't accepted" {
  expect Bench.of(alike("ABC"), Group { ..pack_of("([AB][C])"), number: 3 }) is none
}

test "only a spare can be placed, and only once" {
  var bench = two_pairs()
  expect bench.spares() == ["E"]
  expect not bench.place("A", 3) and not bench.place("Z", 3) and not bench.place("E", 9)
  expect bench.place("E", 2) and not bench.place("E", 3)
  expect sketch(bench.pack) == "([ABE][CD])" and bench.spares().is_empty()
}

test "a swap with a spare frees the cell that it replaces" {
  var bench = two_pairs()
  bench.swap("A", "D")
  bench.swap("E", "B")
  bench.swap("C", "Z")
  expect sketch(bench.pack) == "([DE][CA])" and bench.spares() == ["B"]
}

test "parts move between groups, but a group can't go inside itself" {
  var bench = two_pairs()
  expect bench.move(:cell("A"), 3, :cell("D")) and sketch(bench.pack) == "([B][CAD])"
  expect bench.move(:group(2), 3, none) and sketch(bench.pack) == "([CAD[B]])"
  expect not bench.move(:group(3), 2, none) and not bench.move(:group(1), 3, none)
}

test "groups are added, wrapped around a part, rewired, dissolved and removed" {
  var bench = two_pairs()
  expect bench.add_group(1) == 4 and sketch(bench.pack) == "([AB][CD][])"
  expect bench.wrap(:cell("B")) == 5 and sketch(bench.pack) == "([A(B)][CD][])"
  bench.rewire(3)
  bench.ungroup(2)
  expect sketch(bench.pack) == "(A(B)(CD)[])"
  bench.remove(:group(3))
  expect sketch(bench.pack) == "(A(B)[])" and bench.spares() == ["C", "D", "E"]
}

test "new measurements keep the places of the cells that are still listed" {
  var bench = two_pairs()
  bench.set_tray(alike("DBCF"))
  expect sketch(bench.pack) == "([B][CD])" and bench.spares() == ["F"]
  bench.set_tray(alike("XY"))
  expect sketch(bench.pack) == "()"
}

test "an edit of a part that isn't there, or that would take the pack itself away, does nothing" {
  var bench = two_pairs()
  number = each(1, 9)
  bench.remove(:group(number))
  bench.remove(:cell("E"))
  bench.ungroup(number)
  bench.rewire(9)
  expect bench.wrap(:group(number)) is none and bench.wrap(:cell("E")) is none
  expect bench.add_group(9) is none and bench == two_pairs()
}

test "a cell on a bound passes, and one beyond it leaves the pack with all its reasons" {
  var bench = uneven()
  bench.set_bounds(bounds_of(2000, 80))
  expect bench.rejects() == [] and sketch(bench.pack) == "(C[BA])"
  bench.set_bounds(Bounds { least_capacity: 2_000_001, most_resistance: 79_999 })
  expect bench.rejects() == ["A", "B"] and sketch(bench.pack) == "(C[])"
  bench.set_bounds(bounds_of(2600, 30))
  bench.set_rejected(["D"], true)
  expect bench.reasons("D") == [:under(2_600_000), :over(30_000), :by_hand]
  bench.set_bounds(Bounds {})
  expect bench.rejects() == ["D"] and bench.spares() == ["A", "B"] and sketch(bench.pack) == "(C[])"
}

test "a reject can't be placed or swapped in, until it's taken back" {
  var bench = uneven()
  bench.set_rejected(["A"], true)
  bench.swap("A", "B")
  bench.swap("C", "A")
  expect not bench.place("A", 2) and not bench.move(:cell("A"), 2, none)
  expect sketch(bench.pack) == "(C[B])" and bench.place_of("A") == "Rejected"
  expect Bench.of(bench.tray, pack_of("(A)"), screening: bench.screening) is none
  bench.set_rejected(["A"], false)
  expect bench.place_of("A") == "Spare" and bench.place("A", 2) and bench == uneven()
}

test "groups stay when new measurements reject every cell in them" {
  var bench = uneven()
  bench.set_bounds(bounds_of(1000, none))
  bench.set_rejected(["D"], true)
  bench.set_tray(tray_of([("A", 999, 20, 3600), ("E", 3000, 20, 3600)]))
  expect sketch(bench.pack) == "([])" and bench.rejects() == ["A"] and bench.spares() == ["E"]
  expect bench.screening == Screening { bounds: bounds_of(1000, none) }
}

test "a batch goes to the end of the tray in its own order, as spares or rejects" {
  var bench = uneven()
  bench.set_bounds(bounds_of(none, 80))
  bench.set_rejected(["D"], true)
  bench.add_cells(tray_of([("G", 2900, 80, 3600), ("F", 2400, 81, 3600), ("E", 3100, 25, 3200)]))
  expect bench.tray.keys() == ["A", "B", "C", "D", "G", "F", "E"]
  expect bench.spares() == ["G", "E"] and bench.rejects() == ["D", "F"]
  expect bench.pack == uneven().pack
}

test "a batch leaves an unfinished pack as it was" {
  unfinished = each("()", "([])", "[()([])]", "(A[])")
  var bench = bench_of(alike("AB"), unfinished)
  bench.add_cells(alike("C"))
  expect bench.pack == pack_of(unfinished)
}
