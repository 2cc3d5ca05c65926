// A, then B and C in parallel.
fn nested() -> Group {
  inner = Group { number: 2, wiring: :parallel, parts: [:cell("B"), :cell("C")] }
  Group { number: 1, wiring: :series, parts: [:cell("A"), :group(inner)] }
}

test "a part is found by its id, and its position names each level" {
  pack = nested()
  expect pack.serials() == ["A", "B", "C"] and pack.numbers() == [1, 2]
  expect pack.find(:group(1)) == some([]) and pack.find(:cell("Z")) is none
  expect pack.find(:cell("C")) == some([1, 1])
  expect pack.part_at([1, 1]) == some(:cell("C")) and pack.part_at([0, 0]) is none
  expect pack.position([1, 1]) == "S2-P2" and pack.position([1]) == "S2"
}

test "a part that's taken out can be put back elsewhere" {
  var pack = nested()
  expect pack.take_out([0]) == some(:cell("A"))
  expect pack.put_in([0, 1], [:cell("A")])
  expect pack.serials() == ["B", "A", "C"]
  expect not pack.put_in([0, 0, 0], [:cell("D")]) and pack.take_out([4]) is none
}

test "cells change places across groups, and a group can be rewired" {
  var pack = nested().with_swap("A", "C")
  expect pack.serials() == ["C", "B", "A"]
  pack.rewire([1])
  expect pack.position([1, 1]) == "S2-S2"
  expect pack.with_only(["A", "C"]).serials() == ["C", "A"]
}

test "a position counts past nine, so S1-P11 and S11-P1 are told apart" {
  wide = Group { number: 2, wiring: :parallel, parts: List.filled(1000, Part.cell("")) }
  pack = Group { number: 1, wiring: :series, parts: List.filled(11, Part.group(wide)) }
  expect pack.position([9]) == "S10" and pack.position([10, 999]) == "S11-P1000"
  expect pack.position([0, 10]) == "S1-P11" and pack.position([10, 0]) == "S11-P1"
}
