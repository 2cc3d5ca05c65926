import random
import ./arrange { Count, in_parallel, in_series }
import ./discharge { Conditions }
import ./helpers {
  alike, circuit_by_recipe, circuit_of, hours_of, is_near, lettered, sound, tray_of,
}

fn plan_for(pack: Circuit) -> Plan? { toward_matched(pack, pack.bench.spares()) }

type Few = Int where 1 <= it <= 3

// There are only four kinds of cell, so that many can stand in for each other.
test "a plan ends at Matched's runtime, with a swap at most for each place" (
  counts: [Few; 3],
  spares: Few,
  seed: u32,
) {
  levels = [
    in_parallel(Count(counts[0])),
    in_series(Count(counts[1])),
    in_parallel(Count(counts[2] + 1)),
  ]
  var tray = Tray(), rng = random.new(seed)
  for index in 0..cells_needed(levels) + spares {
    tray["K{index}"] = Cell { ..alike("A")["A"], capacity: 2_000_000 + rng.below(4) * 300_000 }
  }

  start = circuit_by_recipe(tray, levels)
  plan = plan_for(start) else panic("it has strings")
  var bench = copy start.bench
  for (a, b) in plan.swaps { bench.swap(a, b) }
  conditions = Conditions { load: 5.0 }
  expect is_near(hours_of(sound(bench), conditions), hours_of(plan.goal, conditions), 1e-6)
  expect plan.swaps.size <= cells_needed(levels)
}

test "a string that's good already is left where it is" {
  tray = lettered([2900, 2800, 2100, 2000, 3000, 3100])
  expect plan_for(circuit_of(tray, each("[(AB)(CD)]", "([(A(B))([C]D)])")))?.swaps
    == [("D", "E"), ("C", "F")]
}

test "there's no plan without strings in parallel, or for a pack that no recipe builds" {
  layout = each("(A)", "(ABC)", "([AB][CD])", "[(AB)(C[DE])]")
  expect plan_for(circuit_of(alike("ABCDE"), layout)) is none
  mixed = tray_of([
    ("A", 2000, 30, 3600), ("B", 2000, 30, 3200), ("C", 3000, 30, 3600), ("D", 3000, 30, 3200),
  ])
  expect plan_for(circuit_of(mixed, "[(AB)(CD)]")) is none
}
