import ./helpers { alike, bench_of, pack_of, sketch }

fn two_pairs() -> Bench { bench_of(alike("ABCDE"), "([AB][CD])") }

test "a pack that repeats a cell, or has one that wasn't measured, isn't accepted" {
  expect Bench.of(alike("ABC"), pack_of("([AB][C])")) is not none
  expect Bench.of(alike("ABC"), pack_of("([AB][CA])")) is none
  expect Bench.of(alike("ABC"), pack_of("([AB][CZ])")) is none
}

test "a pack with two groups of one number isn't accepted" {
  expect Bench.of(alike("ABC"), Group { ..pack_of("([AB][C])"), number: 3 }) is none
}

test "only a spare can be placed, and only once" {
  var bench = two_pairs()
  expect bench.spares() == ["E"]
  expect not bench.place("A", 3) and not bench.place("Z", 3) and not bench.place("E", 9)
  expect bench.place("E", 2) and not bench.place("E", 3)
  expect sketch(bench.pack) == "([ABE][CD])" and bench.spares().is_empty()
}

test "a swap with a spare frees the cell that it replaces" {
  var bench = two_pairs()
  bench.swap("A", "D")
  bench.swap("E", "B")
  bench.swap("C", "Z")
  expect sketch(bench.pack) == "([DE][CA])" and bench.spares() == ["B"]
}

test "parts move between groups, but a group can't go inside itself" {
  var bench = two_pairs()
  expect bench.move(:cell("A"), 3, :cell("D")) and sketch(bench.pack) == "([B][CAD])"
  expect bench.move(:group(2), 3, none) and sketch(bench.pack) == "([CAD[B]])"
  expect not bench.move(:group(3), 2, none) and not bench.move(:group(1), 3, none)
}

test "groups are added, wrapped around a part, rewired, dissolved and removed" {
  var bench = two_pairs()
  expect bench.add_group(1) == 4 and sketch(bench.pack) == "([AB][CD][])"
  expect bench.wrap(:cell("B")) == 5 and sketch(bench.pack) == "([A(B)][CD][])"
  bench.rewire(3)
  bench.ungroup(2)
  expect sketch(bench.pack) == "(A(B)(CD)[])"
  bench.remove(:group(3))
  expect sketch(bench.pack) == "(A(B)[])" and bench.spares() == ["C", "D", "E"]
}

test "new measurements keep the places of the cells that are still listed" {
  var bench = two_pairs()
  bench.set_tray(alike("DBCF"))
  expect sketch(bench.pack) == "([B][CD])" and bench.spares() == ["F"]
  bench.set_tray(alike("XY"))
  expect sketch(bench.pack) == "()"
}

test "an edit of a part that isn't there, or that would take the pack itself away, does nothing" {
  var bench = two_pairs()
  number = each(1, 9)
  bench.remove(:group(number))
  bench.remove(:cell("E"))
  bench.ungroup(number)
  bench.rewire(9)
  expect bench.wrap(:group(number)) is none and bench.wrap(:cell("E")) is none
  expect bench.add_group(9) is none and bench == two_pairs()
}
