// Plans the swaps that turn strings in parallel into what Matched would build. A string only gains
// once all of its weak cells are out, so no search that judges one swap at a time gets there.
import ./arrange { Level, cells_needed }
import ./bench { Bench }
import ./cell { Cell, Tray }
import ./circuit { Circuit }
import ./matching
import ./numbers { indexes }
import ./shapes

// The swaps are to be made in order, and give the same circuit as `goal`.
pub data Plan { swaps: List<(Text, Text)>, goal: Circuit }

// There's only a plan for a pack that a recipe could have built, from cells of one voltage, and
// that has strings in parallel. It may bring in any of these `spares`.
pub fn toward_matched(pack: Circuit, spares: [Text]) -> Plan? {
  (bench, cells) = (pack.bench, pack.cells())
  shape = try shapes.of_part(:group(bench.pack))
  if not shapes.has_strings_in_parallel(shape) { return none }
  if cells.any(cell => cell.nominal != cells[0].nominal) { return none }

  serials = bench.pack.serials() + spares
  allowed = Set.of(serials)
  tray = Map.of(
    bench.tray.keys().filter(serial => allowed.has(serial)),
    serial => (serial, bench.tray[serial]),
  )
  built = matching.matched(Bench(tray), cells[0].nominal, shape)
    else panic("the pack's own cells would do")
  goal = Circuit.of(built) else panic("Matched is never refused")
  wanted =
    aligned(goal.cells(), cells, shape).chunks(shape[0].count).list().map(group => group.list())
  Plan { swaps: swaps_to(wanted, serials, tray), goal }
}

// A group's parts can go in any order. This puts each of the goal's where it finds the most of its
// cells already, which saves swaps. Both lists are in the outline's order.
fn aligned(goal: [Cell], now: [Cell], shape: [Level]) -> List<Cell> {
  if shape.size < 2 { return goal }
  inner = shape[..shape.size - 1]
  (wanted, present) =
    (goal.chunks(cells_needed(inner)).list(), now.chunks(cells_needed(inner)).list())
  var pairings = List<(Int, Size, Size)>()
  for from, part in wanted {
    for to, cells in present {
      pairings.push((-cells.count(cell => part.has(cell)), from, to))
    }
  }

  var sources = Map<Size, Size>(), taken = Set<Size>()
  for (_, from, to) in pairings.sorted() {
    if not sources.has(to) and taken.add(from) { sources[to] = from }
  }

  var cells = List<Cell>()
  for to, part in present { cells.append(aligned(wanted[sources[to]], part, inner)) }
  cells
}

// A cell that may be swapped, with the innermost group that it's in and the one that it belongs in.
// Either is none for the spares.
data Seat { serial: Text, cell: Cell, group: Size?, home: Size? = none }

// The swaps that give each innermost group its `wanted` cells. The group with the most to gain goes
// first, and its smallest cell first, so that the early swaps are worth making by themselves.
fn swaps_to(wanted: [List<Cell>], serials: [Text], tray: Tray) -> List<(Text, Text)> {
  size = wanted[0].size
  var seats = with_homes(
    List.filled_by(serials.size, at => Seat {
      serial: serials[at],
      cell: tray[serials[at]],
      group: if at / size < wanted.size { at / size } else { none },
    }),
    wanted,
  )

  gains = List.filled_by(wanted.size, group => {
    smallest(wanted[group])
      - smallest(seats[group * size..(group + 1) * size].map(seat => seat.cell))
  })

  order = indexes(wanted.size * size)
    .sorted_by(at => (-gains[at / size], at / size, seats[at].cell.capacity))
  var swaps = List<(Text, Text)>()
  for at in order {
    (group, home) = (seats[at].group, seats[at].home)
    if group == home { continue }

    // It's best if the swap takes both cells home.
    from = seats.find_where(seat => seat.home == group and seat.group == home)
      else seats.find_where(seat => seat.home == group and seat.group != group)
      else panic("a group that has a stranger is short of one of its own")
    swaps.push((seats[at].serial, seats[from].serial))
    (seats[at].group, seats[from].group) = (seats[from].group, group)
    seats.swap(at, from)
  }

  swaps
}

// Cells that measure the same can stand in for each other, so those that needn't move choose first.
fn with_homes(take seats: List<Seat>, take wanted: List<List<Cell>>) -> List<Seat> {
  for is_staying in [true, false] {
    for edit seat in seats {
      if seat.home is not none { continue }
      choice = if is_staying {
        seat.group
      } else {
        wanted.find_where(cells => cells.has(seat.cell))
      }

      group = choice else continue
      wanted[group].remove(wanted[group].find(seat.cell) else continue)
      seat.home = group
    }
  }

  seats
}

fn smallest(cells: [Cell]) -> Int {
  cells.map(cell => Int(cell.capacity)).min() else panic("a group has cells")
}
