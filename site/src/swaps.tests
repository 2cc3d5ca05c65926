import random
import ./arrange { Count, Level, arranged }
import ./bench { Bench }
import ./cell { Cell, Tray }
import ./curve { Curve }
import ./discharge { Conditions }
import ./figures { duration }
import ./helpers { alike, circuit_of, is_near, long_string, tray_of }

const gentle = Conditions { load: 0.5 }

fn propose(circuit: Circuit, conditions: Conditions, uses_spares: Bool) -> List<Swap> {
  var search = Search(Run.of(circuit, conditions), uses_spares)
  while search.advance() {}
  search.proposal()
}

fn sized(capacities: [Int]) -> Tray {
  tray_of(List.filled_by(capacities.size, at => ("ABCDEFGH"[at..at + 1], capacities[at], 30, 3600)))
}

test "one swap evens out a weak pair and a strong one" {
  [swap] = propose(circuit_of(sized([2000, 2200, 3000, 3200]), "([AB][CD])"), gentle, false)
    else panic("expected one swap")

  // Either A and D end up together, or B and C do. Both pairs then have 5.2 Ah.
  expect [swap.a, swap.b].sorted().join("") is "AC" | "BD"
  expect is_near(swap.hours, 10.4, 0.02)
}

test "two groups that are equally weak are both mended, though the first swap gains nothing" {
  circuit =
    circuit_of(sized([2000, 2000, 2000, 2000, 3000, 3000, 3000, 3000]), "([AB][CD][EF][GH])")
  expect propose(circuit, gentle, false).map(swap => swap.hours.to_fixed(1)) == ["8.0", "10.0"]
}

test "weak cells are gathered into one string, since a string is as weak as its worst" {
  swaps = propose(circuit_of(sized([2000, 3000, 2000, 3000]), "[(AB)(CD)]"), gentle, false)
  expect swaps.size == 1 and is_near(swaps[0].hours, 10.0, 0.02)
}

test "a spare is only brought in if that's allowed, and never one of another voltage" {
  tray = tray_of([
    ("A", 2000, 30, 3600), ("B", 3000, 30, 3600), ("C", 2900, 30, 3600), ("L", 5000, 30, 3200),
    ("H", 5000, 30, 3700),
  ])
  expect propose(circuit_of(tray, "(AB)"), gentle, false) == []
  expect propose(circuit_of(tray, "(AB)"), gentle, true).map(swap => (swap.a, swap.b))
    == [("A", "C")]
}

test "nothing is proposed for a pack that's already even" {
  expect propose(circuit_of(alike("ABCDE"), "([AB][CD])"), gentle, true) == []
}

test "a swap is only proposed if it adds 0.2%" {
  expect propose(circuit_of(sized([2000, 3000, 2003]), "(AB)"), gentle, true) == []
  expect propose(circuit_of(sized([2000, 3000, 2005]), "(AB)"), gentle, true).size == 1
}

test "no more than twelve swaps are proposed, and the weakest cells go first" {
  string = long_string(20).bench
  var tray = copy string.tray
  for index in 0..20 { tray["N{index}"] = alike("A")["A"] }
  circuit = Circuit.of(Bench.of(tray, string.pack) else panic("a cell is repeated"))
    else panic("it's refused")
  expect propose(circuit, gentle, true).map(swap => "{swap.a} {swap.a_place} {swap.b_place}")
    == List.filled_by(12, index => "K{index} S{index + 1} Spare")
}

// `long` groups in series, each of `wide` cells. The first half of the cells have 2,500 mAh and the
// rest have 3,000, plus up to `spread` mAh.
fn two_lots(wide: Count, long: Count, spread: Int) -> Circuit {
  var tray = Tray(), rng = random.new(wide * long)
  for index in 0..wide * long {
    lot = if index < wide * long / 2 { 2_500_000 } else { 3_000_000 }
    tray["K{index}"] = Cell { ..alike("A")["A"], capacity: lot + rng.below(spread * 1000 + 1) }
  }

  levels = [Level { count: wide, wiring: :parallel }, Level { count: long, wiring: :series }]
  Circuit.of(arranged(tray, levels) else panic("too few cells")) else panic("it's refused")
}

test "fourteen groups that are equally weak are all mended, though it takes over twelve swaps" {
  swaps = propose(two_lots(2, 28, 0), gentle, false)
  expect swaps.size == 14 and is_near(swaps[13].hours, 11.0, 0.02)
}

// No group can outlast the mean, and with half of its cells from each lot it comes close to that.
test "once no swap is proposed, two lots of cells are evenly spread, whatever the pack's size" {
  set_time_limit(120s)
  (wide, long) = each((2, 6), (2, 24), (2, 26), (2, 48), (4, 8), (4, 28))
  var circuit = two_lots(wide, long, each(0, 10))
  loop {
    swaps = propose(circuit, gentle, false)
    if swaps.is_empty() { break }
    var bench = copy circuit.bench
    for swap in swaps { bench.swap(swap.a, swap.b) }
    circuit = Circuit.of(bench) else panic("a swap was refused")
  }

  mean = F64(circuit.bench.tray.values().sum(cell => Int(cell.capacity))) / 1e6 / F64(long)
  expect Run.of(circuit, gentle).end().hours * gentle.load > 0.995 * mean
}

test "making the swaps gives the runtimes that were promised, and a longer one in the end" (
  wear: [(u8, u8); 8],
  is_strings: Bool,
  curve: Curve,
) {
  var tray = Tray()
  for at, (fade, growth) in wear {
    tray["ABCDEFGH"[at..at + 1]] = Cell {
      capacity: 3_400_000 - Int(fade) * 5000,
      resistance: 20_000 + Int(growth) * 300,
      nominal: 3600,
    }
  }

  circuit = circuit_of(tray, if is_strings { "[(ABC)(DEF)]" } else { "([AB][CD][EF])" })
  conditions = Conditions { load: 6.0, limit: 5, curve }
  swaps = propose(circuit, conditions, true)
  var bench = copy circuit.bench, hours = Run.of(circuit, conditions).end().hours
  for swap in swaps {
    expect swap.hours >= hours * 0.9999
    expect (swap.a_place, swap.b_place) == (bench.place_of(swap.a), bench.place_of(swap.b))
    hours = swap.hours
    bench.swap(swap.a, swap.b)
    expect Run.of(Circuit.of(bench) else panic("a swap was refused"), conditions).end().hours
      == swap.hours
  }

  if swaps.last() is some(last) { expect last.hours > Run.of(circuit, conditions).end().hours }
}

fn hours_of(circuit: Circuit, conditions: Conditions) -> F64 {
  Run.of(circuit, conditions).end().hours
}

// `long` groups in series, each of `wide` cells, or else `wide` strings of `long` in parallel.
fn in_order(tray: Tray, wide: Count, long: Count, is_strings: Bool) -> Circuit {
  (across, along) =
    (Level { count: wide, wiring: :parallel }, Level { count: long, wiring: :series })
  levels: List<Level> = if is_strings { [along, across] } else { [across, along] }
  Circuit.of(arranged(tray, levels) else panic("too few cells")) else panic("it's refused")
}

test "a cell of high resistance is swapped for a smaller spare" {
  pairs: Count = each(1, 50)
  var tray = tray_of([("A", 3000, 30, 3600), ("B", 3000, 200, 3600)])
  for index in 2..pairs * 2 { tray["K{index}"] = tray["A"] }
  tray["C"] = Cell { ..tray["A"], capacity: 2_500_000 }
  (circuit, conditions) = (in_order(tray, 2, pairs, false), Conditions { load: 6.0 })
  expect duration(hours_of(circuit, conditions)) == "44 min 49 s"
  expect propose(circuit, conditions, true).map(swap => "{swap.a} {swap.b} {duration(swap.hours)}")
    == ["B C 54 min 56 s"]
  expect propose(circuit, conditions, false) == []
}
