import random
import ./arrange { Count, Level, in_parallel, in_series }
import ./bench { Bench }
import ./cell { Cell, Tray }
import ./curve { Curve }
import ./discharge { Conditions }
import ./figures { duration }
import ./helpers {
  alike, circuit_by_recipe, circuit_of, hours_of, is_near, lettered, long_string, sound, tray_of,
}
import ./matching

const gentle = Conditions { load: 0.5 }

fn propose(circuit: Circuit, conditions: Conditions, uses_spares: Bool) -> List<Swap> {
  var search = Search(Run.of(circuit, conditions), uses_spares)
  while search.advance() {}
  search.proposal()
}

fn after(circuit: Circuit, a: Text, b: Text) -> Circuit {
  var bench = copy circuit.bench
  bench.swap(a, b)
  sound(bench)
}

// Takes proposals until none is left, and checks that each keeps its promise.
fn settled(start: Circuit, conditions: Conditions, uses_spares: Bool) -> Circuit {
  var circuit = start
  loop {
    (swaps, before) = (propose(circuit, conditions, uses_spares), hours_of(circuit, conditions))
    last = swaps.last() else return circuit
    for swap in swaps {
      bench = circuit.bench
      expect (swap.a_place, swap.b_place) == (bench.place_of(swap.a), bench.place_of(swap.b))
      expect bench.accepts(swap.a) and bench.accepts(swap.b)
      expect bench.tray[swap.a].nominal == bench.tray[swap.b].nominal
      expect uses_spares or not [swap.a_place, swap.b_place].has("Spare")
      circuit = after(circuit, swap.a, swap.b)
      expect hours_of(circuit, conditions) == swap.hours
    }

    expect last.hours > before * 1.00199
  }
}

// The longest that the pack runs after one of these cells is swapped with any other that's allowed.
fn best_single(circuit: Circuit, cells: [Text], conditions: Conditions, uses_spares: Bool) -> F64 {
  (bench, placed) = (circuit.bench, circuit.bench.pack.serials())
  var best = 0.0
  for a in cells {
    for b in if uses_spares { bench.accepted() } else { placed } {
      if bench.tray[a].nominal != bench.tray[b].nominal { continue }
      best = max(best, hours_of(after(circuit, a, b), conditions))
    }
  }

  best
}

// Expects that taking the proposals for this recipe comes within 2% of what Matched gives.
fn expect_near_matched(tray: Tray, levels: [Level], conditions: Conditions, uses_spares: Bool) {
  start = circuit_by_recipe(tray, levels)
  allowed = if uses_spares { tray.keys() } else { start.bench.pack.serials() }
  own = Bench(Map.of(allowed, serial => (serial, tray[serial])))
  goal = matching.matched(own, 3600, levels) else panic("too few cells")
  end = settled(start, conditions, uses_spares)
  expect hours_of(end, conditions) > 0.98 * hours_of(sound(goal), conditions)
}

// `long` groups in series, each of `wide` cells, or else `wide` strings of `long` in parallel.
fn grid(wide: Count, long: Count, is_strings: Bool = false) -> List<Level> {
  (across, along) = (in_parallel(wide), in_series(long))
  if is_strings { [along, across] } else { [across, along] }
}

// The first half of the cells have 2,500 mAh and the rest have 3,000, plus up to `spread` mAh.
fn two_lots(size: Int, spread: Int) -> Tray {
  var tray = Tray(), rng = random.new(size)
  for index in 0..size {
    lot = if index < size / 2 { 2_500_000 } else { 3_000_000 }
    tray["K{index}"] = Cell { ..alike("A")["A"], capacity: lot + rng.below(spread * 1000 + 1) }
  }

  tray
}

// Cells of 25 to 35 mΩ, within `spread` of this many mAh.
fn add_lot(edit tray: Tray, edit rng: random.Rng, count: Int, capacity: Int, spread: Int) {
  for _ in 0..count {
    tray["K{tray.size}"] = Cell {
      capacity: (capacity - spread + rng.below(2 * spread + 1)) * 1000,
      resistance: 25_000 + rng.below(10_001),
      nominal: 3600,
    }
  }
}

// A weak lot and a good one. The pack's cells are all from the first, unless they're mixed.
fn weak_and_good(edit rng: random.Rng, placed: Int, spares: Int, is_mixed: Bool) -> Tray {
  var tray = Tray()
  (weak, spread) = (2000 + rng.below(900), [0, 50, 300][rng.below(3)])
  for index in 0..placed + spares {
    is_weak = if is_mixed { rng.below(2) == 0 } else { index < placed }
    add_lot(edit tray, edit rng, 1, if is_weak { weak } else { 3000 }, spread)
  }

  tray
}

// A load of 0.2, 1 or 3 C.
fn any_conditions(edit rng: random.Rng, wide: Count, curve: Curve) -> Conditions {
  Conditions { load: F64(wide) * [0.6, 3.0, 9.0][rng.below(3)], limit: rng.below(2) * 20, curve }
}

// Any proposal.

test "nothing is proposed for a pack that's already even" {
  expect propose(circuit_of(alike("ABCDE"), "([AB][CD])"), gentle, true) == []
}

test "a spare is only brought in if that's allowed, and never one of another voltage" {
  tray = tray_of([
    ("A", 2000, 30, 3600), ("B", 3000, 30, 3600), ("C", 2900, 30, 3600), ("L", 5000, 30, 3200),
    ("H", 5000, 30, 3700),
  ])
  expect propose(circuit_of(tray, "(AB)"), gentle, false) == []
  expect propose(circuit_of(tray, "(AB)"), gentle, true).map(swap => (swap.a, swap.b))
    == [("A", "C")]
}

test "a swap is only proposed if it adds 0.2%" {
  expect propose(circuit_of(lettered([2000, 3000, 2003]), "(AB)"), gentle, true) == []
  expect propose(circuit_of(lettered([2000, 3000, 2005]), "(AB)"), gentle, true).size == 1
}

test "a swap that adds just 0.2% is proposed" {
  capacity = each(1000, 1500, 2000, 2500)
  tray = lettered([capacity, 3000, capacity + capacity / 500])
  expect propose(circuit_of(tray, "(AB)"), gentle, true).size == 1
}

test "no more than twelve swaps are proposed, and the weakest cells go first" {
  string = long_string(20).bench
  var tray = copy string.tray
  for index in 0..20 { tray["N{index}"] = alike("A")["A"] }
  circuit = sound(Bench.of(tray, string.pack) else panic("a cell is repeated"))
  expect propose(circuit, gentle, true).map(swap => "{swap.a} {swap.a_place} {swap.b_place}")
    == List.filled_by(12, index => "K{index} S{index + 1} Spare")
}

test "making the swaps gives the runtimes that were promised, and a longer one in the end" (
  wear: [(u8, u8); 8],
  is_strings: Bool,
  curve: Curve,
) {
  var tray = Tray()
  for at, (fade, growth) in wear {
    tray["ABCDEFGH"[at..at + 1]] = Cell {
      capacity: 3_400_000 - Int(fade) * 5000,
      resistance: 20_000 + Int(growth) * 300,
      nominal: 3600,
    }
  }

  circuit = circuit_of(tray, if is_strings { "[(ABC)(DEF)]" } else { "([AB][CD][EF])" })
  conditions = Conditions { load: 6.0, limit: 5, curve }
  swaps = propose(circuit, conditions, true)
  var bench = copy circuit.bench, hours = hours_of(circuit, conditions)
  for swap in swaps {
    expect is_strings or swap.hours >= hours * 0.9999
    expect (swap.a_place, swap.b_place) == (bench.place_of(swap.a), bench.place_of(swap.b))
    hours = swap.hours
    bench.swap(swap.a, swap.b)
    expect hours_of(sound(bench), conditions) == swap.hours
  }

  if swaps.last() is some(last) { expect last.hours > hours_of(circuit, conditions) }
}

// Groups of uneven capacity.

test "one swap evens out a weak pair and a strong one" {
  [swap] = propose(circuit_of(lettered([2000, 2200, 3000, 3200]), "([AB][CD])"), gentle, false)
    else panic("expected one swap")

  // Either A and D end up together, or B and C do. Both pairs then have 5.2 Ah.
  expect [swap.a, swap.b].sorted().join("") is "AC" | "BD"
  expect is_near(swap.hours, 10.4, 0.02)
}

test "two groups that are equally weak are both mended, though the first swap gains nothing" {
  circuit =
    circuit_of(lettered([2000, 2000, 2000, 2000, 3000, 3000, 3000, 3000]), "([AB][CD][EF][GH])")
  expect propose(circuit, gentle, false).map(swap => swap.hours.to_fixed(1)) == ["8.0", "10.0"]
}

test "fourteen groups that are equally weak are all mended, though it takes over twelve swaps" {
  swaps = propose(circuit_by_recipe(two_lots(56, 0), grid(2, 28)), gentle, false)
  expect swaps.size == 14 and is_near(swaps[13].hours, 11.0, 0.02)
}

// No group can outlast the mean, and with half of its cells from each lot it comes close to that.
test "once no swap is proposed, two lots of cells are evenly spread, whatever the pack's size" {
  set_time_limit(120s)
  (wide, long) = each((2, 6), (2, 24), (2, 26), (2, 48), (4, 8), (4, 28))
  tray = two_lots(wide * long, each(0, 10))
  end = settled(circuit_by_recipe(tray, grid(wide, long)), gentle, false)
  mean = F64(tray.values().sum(cell => Int(cell.capacity))) / 1e6 / F64(long)
  expect hours_of(end, gentle) * gentle.load > 0.995 * mean
}

// Cells of high resistance.

test "a cell of high resistance is swapped for a smaller spare" {
  pairs: Count = each(1, 50)
  var tray = tray_of([("A", 3000, 30, 3600), ("B", 3000, 200, 3600)])
  for index in 2..pairs * 2 { tray["K{index}"] = tray["A"] }
  tray["C"] = Cell { ..tray["A"], capacity: 2_500_000 }
  (circuit, conditions) = (circuit_by_recipe(tray, grid(2, pairs)), Conditions { load: 6.0 })
  expect duration(hours_of(circuit, conditions)) == "44 min 49 s"
  expect propose(circuit, conditions, true).map(swap => "{swap.a} {swap.b} {duration(swap.hours)}")
    == ["B C 54 min 56 s"]
  expect propose(circuit, conditions, false) == []
}

test "groups that each have a bad cell are all mended, though only the last swap gains" {
  set_time_limit(120s)
  count = each(2, 14)
  var tray = Tray()
  for index in 0..60 + count {
    tray["K{index}"] = Cell {
      capacity: if index < 60 { 3_000_000 } else { 2_500_000 },
      resistance: if index < count * 3 and index % 3 == 0 { 200_000 } else { 30_000 },
      nominal: 3600,
    }
  }

  // With a spare in each bad cell's place, a group has 8.5 Ah.
  swaps = propose(circuit_by_recipe(tray, grid(3, 20)), Conditions { load: 9.0 }, true)
  expect swaps.size >= count and swaps[swaps.size - 1].hours > 0.995 * 8.5 / 9.0
}

test "a large pack's proposal does about as well as the best swap of its bad cell" (
  seed: u32,
  curve: Curve,
  is_strings: Bool,
) {
  set_time_limit(120s)
  var tray = Tray(), rng = random.new(seed)
  wide = Count(2 + rng.below(5))
  long = Count(48 / wide)
  add_lot(edit tray, edit rng, wide * long, 3000, 30)
  add_lot(edit tray, edit rng, 1 + rng.below(8), 2700, 250)
  bad = "K{rng.below(wide * long)}"
  tray[bad].resistance = 150_000 + rng.below(350_000)
  (circuit, conditions) = (
    circuit_by_recipe(tray, grid(wide, long, is_strings: is_strings)),
    any_conditions(edit rng, wide, curve),
  )
  proposed = propose(circuit, conditions, true).last()?.hours else hours_of(circuit, conditions)
  expect proposed > best_single(circuit, [bad], conditions, true) * 0.99
}

// Small trays, where every swap is tried.

test "a small tray is never left with a swap that adds 0.2%" (
  seed: u32,
  curve: Curve,
  is_strings: Bool,
  uses_spares: Bool,
) {
  set_time_limit(120s)
  var tray = Tray(), rng = random.new(seed)
  (wide, long) = (Count(2 + rng.below(2)), Count(1 + rng.below(3)))
  add_lot(edit tray, edit rng, wide * long + rng.below(4), 2800, 400)
  for _ in 0..rng.below(3) {
    tray["K{rng.below(tray.size)}"].resistance = 60_000 + rng.below(240_000)
  }

  tray["L"] = Cell { capacity: 5_000_000, resistance: 10_000, nominal: 3200 }
  conditions = any_conditions(edit rng, wide, curve)
  end = settled(
    circuit_by_recipe(tray, grid(wide, long, is_strings: is_strings)),
    conditions,
    uses_spares,
  )
  expect best_single(end, end.bench.pack.serials(), conditions, uses_spares)
    < hours_of(end, conditions) * 1.002
}

test "nor is a tray of forty cells, or a pack of any shape" {
  set_time_limit(120s)
  seed = each(0..6)
  var rng = random.new(seed), bench = copy helpers.any_circuit(seed).bench
  var tray = copy bench.tray
  add_lot(edit tray, edit rng, 40 - tray.size, 3000, 1500)
  bench.set_tray(tray)
  conditions = any_conditions(edit rng, 4, Curve.all[seed % 3])
  end = settled(sound(bench), conditions, true)
  expect tray.size == 40
  expect best_single(end, end.bench.pack.serials(), conditions, true)
    < hours_of(end, conditions) * 1.002
}

test "no pack outlasts its capacity, by which swaps are ruled out" (
  seed: u32,
  conditions: Conditions,
) {
  circuit = helpers.any_circuit(seed)
  expect hours_of(circuit, conditions) <= most_hours(circuit, conditions) * (1.0 + 1e-6)
}

// Strings in parallel.

test "weak cells are gathered into one string, since a string is as weak as its worst" {
  swaps = propose(circuit_of(lettered([2000, 3000, 2000, 3000]), "[(AB)(CD)]"), gentle, false)
  expect swaps.size == 1 and is_near(swaps[0].hours, 10.0, 0.02)
}

test "equally weak strings are all mended from the spares" {
  set_time_limit(120s)
  wide: Count = each(2, 13)
  var tray = Tray()
  for index in 0..wide * 4 {
    tray["K{index}"] = lettered([if index < wide * 2 { 2000 } else { 3000 }])["A"]
  }

  (circuit, conditions) =
    (circuit_by_recipe(tray, grid(wide, 2, is_strings: true)), Conditions { load: F64(wide) * 2.5 })
  expect duration(hours_of(circuit, conditions)) == "48 min 00 s"
  end = settled(circuit, conditions, true)
  expect duration(hours_of(end, conditions)) == "1 h 12 min 00 s"
  expect end.bench.spares() == tray.keys()[..wide * 2]
}

test "a string of twenty is rebuilt for 0.5%, but not for 0.25%" {
  set_time_limit(120s)
  (spare, count, promised) = each((3030, 20, some("1 h 00 min 18 s")), (3015, 0, none))
  var tray = Tray()
  for index in 0..60 {
    tray["K{index}"] = lettered([if index < 40 { 3000 } else { spare }])["A"]
  }

  circuit = circuit_by_recipe(tray, grid(2, 20, is_strings: true))
  conditions = Conditions { load: 6.0 }
  expect duration(hours_of(circuit, conditions)) == "1 h 00 min 00 s"
  swaps = propose(circuit, conditions, true)
  expect swaps.size == count and swaps.last().map(last => duration(last.hours)) == promised
}

test "strings in parallel end within 2% of Matched" (
  seed: u32,
  curve: Curve,
  is_mixed: Bool,
  uses_spares: Bool,
) {
  set_time_limit(120s)
  var rng = random.new(seed)
  (wide, long) = (Count(2 + rng.below(2)), Count(1 + rng.below(4)))
  tray = weak_and_good(edit rng, wide * long, rng.below(wide * long + 2), is_mixed)
  levels = grid(wide, long, is_strings: true)
  expect_near_matched(tray, levels, any_conditions(edit rng, wide, curve), uses_spares)
}

test "so do long strings, large packs of them, and recipes that nest them or only seem to" {
  set_time_limit(120s)
  (recipe, spares) = each(
    ("20S 2P", 0),
    ("13S 2P", 14),
    ("2S 10P", 20),
    ("15S 4P", 60),
    ("2S 1P 2S 2P 2P 1S", 16),
    ("2P 3S 2P", 12),
    ("3S 2P 2S", 12),
  )
  levels = recipe.words().list().map(word => Level {
    count: word[..word.size - 1].to_int() else panic("a level has a count"),
    wiring: if word.ends_with("S") { :series } else { :parallel },
  })

  var rng = random.new(spares)
  tray = weak_and_good(edit rng, arrange.cells_needed(levels), spares, each(false, true))
  expect_near_matched(tray, levels, Conditions { load: 6.0 }, true)
}

test "strings aren't mended with a reject, or with a cell of another voltage" {
  tray = tray_of([
    ("A", 2000, 30, 3600), ("B", 2000, 30, 3600), ("C", 2000, 30, 3600), ("D", 2000, 30, 3600),
    ("E", 3000, 30, 3600), ("F", 3000, 30, 3600), ("L", 4000, 30, 3200), ("M", 4000, 30, 3200),
    ("R", 4000, 30, 3600), ("S", 4000, 30, 3600),
  ])
  var bench = helpers.bench_of(tray, "[(AB)(CD)]")
  bench.set_rejected(["R", "S"], true)
  end = settled(sound(bench), Conditions { load: 5.0 }, true)
  expect helpers.sketch(end.bench.pack) is "[(EF)(CD)]" | "[(AB)(EF)]"
}
