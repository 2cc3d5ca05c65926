import random
import ./arrange { Count, arranged }
import ./discharge { Conditions, Run }
import ./helpers { alike, circuit_of, is_near, tray_of }

fn plan_for(pack: Circuit) -> Plan? {
  toward_matched(pack, pack.bench.pack.serials() + pack.bench.spares())
}

type Few = Int where 1 <= it <= 3

// There are only four kinds of cell, so that many can stand in for each other.
test "a plan ends at Matched's runtime, with a swap at most for each place" (
  counts: [Few; 3],
  spares: Few,
  seed: u32,
) {
  levels = [
    Level { count: Count(counts[0]), wiring: :parallel },
    Level { count: Count(counts[1]), wiring: :series },
    Level { count: Count(counts[2] + 1), wiring: :parallel },
  ]
  var tray = Tray(), rng = random.new(seed)
  for index in 0..cells_needed(levels) + spares {
    tray["K{index}"] = Cell { ..alike("A")["A"], capacity: 2_000_000 + rng.below(4) * 300_000 }
  }

  var bench = arranged(tray, levels) else panic("too few cells")
  plan = plan_for(Circuit.of(bench) else panic("it's refused")) else panic("it has strings")
  for (a, b) in plan.swaps { bench.swap(a, b) }
  [reached, goal] = [Circuit.of(bench) else panic("a swap was refused"), plan.goal].map(
    pack => Run.of(pack, Conditions { load: 5.0 }).end().hours
  ) else panic("there are two")
  expect is_near(reached, goal, 1e-6) and plan.swaps.size <= cells_needed(levels)
}

test "a string that's good already is left where it is" {
  tray = tray_of([
    ("A", 2900, 30, 3600), ("B", 2800, 30, 3600), ("C", 2100, 30, 3600), ("D", 2000, 30, 3600),
    ("E", 3000, 30, 3600), ("F", 3100, 30, 3600),
  ])
  expect plan_for(circuit_of(tray, each("[(AB)(CD)]", "([(A(B))([C]D)])")))?.swaps
    == [("D", "E"), ("C", "F")]
}

test "there's no plan without strings in parallel, or for a pack that no recipe builds" {
  layout = each("(A)", "(ABC)", "([AB][CD])", "[(AB)(C[DE])]")
  expect plan_for(circuit_of(alike("ABCDE"), layout)) is none
  mixed = tray_of([
    ("A", 2000, 30, 3600), ("B", 2000, 30, 3200), ("C", 3000, 30, 3600), ("D", 3000, 30, 3200),
  ])
  expect plan_for(circuit_of(mixed, "[(AB)(CD)]")) is none
}
