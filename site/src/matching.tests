import random
import ./arrange { arranged, in_parallel, in_series }
import ./cell { Cell, Tray }
import ./examples { Example }
import ./helpers { lettered, sketch, sound }
import ./layout { Group, Part }
import ./rating

fn built(bench: Bench, levels: [Level]) -> Bench {
  matched(bench, 3600, levels) else panic("there are enough cells")
}

// The pack's and each group's, in µAh. It panics if the pack is refused.
fn capacities(bench: Bench) -> List<Int> {
  rating.of_groups(sound(bench)).map(group => group.capacity)
}

test "the largest cells are taken, and ties go to the lower resistance and then the tray's order" {
  var tray = lettered([3200, 2800, 2800, 3100, 2900, 2800])
  tray["B"].resistance = 35_000
  bench = Bench(tray)
  pairs = built(bench, [in_parallel(2), in_series(2)])
  expect sketch(pairs.pack) == "([AC][DE])" and pairs.spares() == ["B", "F"]
  strings = built(bench, [in_series(2), in_parallel(2)])
  expect sketch(strings.pack) == "[(AD)(EC)]" and capacities(strings)[0] == 5_900_000
}

test "groups are evened out where dealing the cells in turn leaves them apart" {
  bench = Bench(lettered([3000, 3000, 2900, 2900, 2900, 2700]))
  pack = built(bench, [in_parallel(3), in_series(2)])
  expect sketch(pack.pack) == "([ABF][CDE])"
    and capacities(pack) == [8_700_000, 8_700_000, 8_700_000]
}

test "only one voltage is used, though a cell of another is the largest" {
  (bench, levels) = (Example.mixed.project().bench, [in_parallel(3), in_series(2)])
  expect voltages(bench) == [(3600, 6), (3200, 1)] and matched(bench, 3200, levels) is none
  pack = built(bench, levels)
  expect sketch(pack.pack) == "([NMC-03NMC-06NMC-05][NMC-01NMC-04NMC-02])"
  expect capacities(pack)[1..] == [8_976_000, 8_963_000] and pack.spares() == ["LFP-01"]
}

// With the four largest in one string, the pack would have 10 + 6 Ah.
test "strings of groups don't gather the largest cells if the tray's order does better" {
  bench = Bench(lettered([9000, 1000, 5000, 5000, 5000, 5000, 5000, 5000]))
  expect capacities(built(bench, [in_parallel(2), in_series(2), in_parallel(2)]))[0] == 20_000_000
}

// What follows checks the rules on the pack that's built, and shares nothing with the search.

// The group's parts, with those of any inner group that's wired the same way or has just one.
fn flattened(group: Group) -> Group {
  if group.parts is [:group(only)] { return flattened(only) }
  var parts = List<Part>()
  for part in group.parts {
    :group(nested) = part else {
      parts.push(part)
      continue
    }

    inner = flattened(nested)
    if inner.wiring == group.wiring or inner.parts.size == 1 {
      parts.append(inner.parts)
    } else {
      parts.push(:group(inner))
    }
  }

  Group { ..group, parts }
}

fn expect_rules_kept(group: Group, tray: Tray) {
  inside = group.parts.filter_map(part => if part is :group(inner) { some(inner) } else { none })
  for inner in inside { expect_rules_kept(inner, tray) }
  if inside.any(inner => inner.parts.any(part => part is :group(_))) { return }
  members = inside.map(inner => inner.serials().map(serial => Int(tray[serial].capacity)))
  for later, b in members {
    for a in members[..later] {
      (sum_a, sum_b) = (a.sum(), b.sum())
      expect a.all(x => b.all(y => match group.wiring {
        :series => ((sum_a - x + y) - (sum_b - y + x)).abs() >= (sum_a - sum_b).abs()
        :parallel => x >= y
      }))
    }
  }
}

fn expect_matched(bench: Bench, levels: [Level]) {
  pack = built(bench, levels)
  placed = Set.of(pack.pack.serials())
  expect placed.size == cells_needed(levels) and pack.rejects() == bench.rejects()
  expect placed.all(serial => bench.tray[serial].nominal == 3600)
  expect_rules_kept(flattened(pack.pack), bench.tray)

  var same_cells = Tray(), merits = Map<Text, (Int, Int, Int)>()
  for serial, cell in bench.tray {
    merits[serial] = (cell.capacity, -cell.resistance, -merits.size)
    if placed.has(serial) { same_cells[serial] = cell }
  }

  worst = placed.map(serial => merits[serial]).min() else panic("a pack has cells")
  expect pack.spares().all(serial => bench.tray[serial].nominal != 3600 or merits[serial] < worst)
  in_order = arranged(same_cells, levels) else panic("they're just enough")
  expect capacities(pack)[0] >= capacities(in_order)[0]
}

// With a small `variety`, many cells tie.
fn any_tray(size: Int, variety: Int, edit rng: random.Rng) -> Tray {
  var tray = Tray()
  for index in 0..size {
    tray["K{index}"] = Cell {
      capacity: 1000 * (1 + rng.below(variety)),
      resistance: 10_000 * (1 + rng.below(2)),
      nominal: 3600,
    }
  }

  tray
}

test "any recipe keeps Matched's rules" (seed: u32) {
  set_time_limit(120s)
  var rng = random.new(seed), levels = List<Level>()
  for _ in 0..=rng.below(5) {
    count = 1 + rng.below(min(5, 96 / cells_needed(levels)))
    levels.push(if rng.below(2) == 0 { in_series(count) } else { in_parallel(count) })
  }

  size = cells_needed(levels) + 2 + rng.below(6)
  var tray = any_tray(size, [3, 20, 2_000_000][rng.below(3)], edit rng)
  tray["K{rng.below(size)}"].nominal = 3200
  var bench = Bench(tray)
  bench.set_rejected(["K{rng.below(size)}"], true)
  expect_matched(bench, levels)
  expect matched(bench, 3600, [in_series(usable(bench, 3600).size + 1)]) is none
}

// Here the tray's order is already the best there is, which a search from elsewhere seldom finds.
test "a tray that's in a perfect order loses nothing" (seed: u32) {
  var rng = random.new(seed), tray = any_tray(12, 1000, edit rng)
  for last in 2..12 by 3 {
    tray["K{last}"].capacity =
      2_500_000 - tray["K{last - 1}"].capacity - tray["K{last - 2}"].capacity
  }

  expect capacities(built(Bench(tray), [in_parallel(3), in_series(4)]))[0] == 2_500_000
}

test "a thousand cells keep the rules in any shape" {
  set_time_limit(120s)
  levels: List<Level> = each(
    [in_parallel(2), in_series(500)],
    [in_parallel(25), in_series(40)],
    [in_parallel(500), in_series(2)],
    [in_series(100), in_parallel(10)],
    [in_parallel(5), in_series(2), in_parallel(5), in_series(4), in_parallel(5)],
  )

  var rng = random.new(1)
  expect_matched(Bench(any_tray(1000, 2_000_000, edit rng)), levels)
}
