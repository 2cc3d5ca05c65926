// Chooses the best cells for a recipe, and orders them so that its groups come out even.
import ./arrange { Level, cells_needed }
import ./balance { Branch }
import ./bench { Bench }
import ./cell { Millivolts }
import ./circuit { is_sound }
import ./numbers { indexes }
import ./shapes

// A chosen cell's place among the rest, where 0 is the best.
type Rank = Size

// The cells that Matched can use at this voltage, in the tray's order.
pub fn usable(bench: Bench, nominal: Millivolts) -> List<Text> {
  claim every serial: Text {
    result.has(serial) == (bench.accepts(serial) and bench.tray[serial].nominal == nominal)
  }

  bench.accepted().filter(serial => bench.tray[serial].nominal == nominal)
}

// The accepted cells' nominal voltages, each with how many have it, and the commonest first.
pub fn voltages(bench: Bench) -> List<(Millivolts, Int)> {
  var counts = Map<Millivolts, Int>()
  for serial in bench.accepted() { counts.get_or_insert(bench.tray[serial].nominal, 0) += 1 }
  counts.map((nominal, count) => (nominal, count)).sorted_by(((_, count)) => -count)
}

// Returns none if too few cells can be used.
pub fn matched(bench: Bench, nominal: Millivolts, levels: [Level]) -> Bench? {
  // The harm to rule out: a pack that's refused as soon as it's built.
  claim if result is some(built) { is_sound(:group(built.pack), built.tray) }
  claim if result is some(built) {
    identical(built.tray, bench.tray) and identical(built.screening, bench.screening)
  }

  (needed, serials) = (cells_needed(levels), usable(bench, nominal))
  if needed > serials.size { return none }
  cells = serials.map(serial => bench.tray[serial])

  // These are indexes into `serials`. The sort is stable, so full ties keep the tray's order.
  chosen = indexes(serials.size)
    .sorted_by(index => (-cells[index].capacity, cells[index].resistance))[..needed]
  matcher = Matcher { capacities: chosen.map(index => Int(cells[index].capacity)) }
  order = matcher.evened(indexes(needed).sorted_by(rank => chosen[rank]), shapes.of_recipe(levels))
  arrange.filled(bench.tray, bench.screening, order.map(rank => serials[chosen[rank]]), levels)
}

// Its methods take and return cells in the outline's order, for a `shape` from shapes.stet.
type Matcher { capacities: List<Int> }

// Orders the cells twice: afresh from their ranks, and by only improving on the `given` order. The
// first is usually better, but the second is sure to give no less capacity than that order does.
fn Matcher.evened(self, given: [Rank], shape: [Level]) -> List<Rank> {
  ranked = given.sorted()
  if shape.size < 2 { return ranked }
  (outer, inner) = (shape[shape.size - 1], shape[..shape.size - 1])
  (fresh, improved) = match outer.wiring {
    :parallel => (@each_evened(ranked, inner), @each_evened(given, inner))
    :series => (@balanced(dealt(ranked, inner), inner), @balanced(given, inner))
  }

  if @capacity(improved, shape) > @capacity(fresh, shape) { improved } else { fresh }
}

// Evens out each of several parts of one shape, by itself.
fn Matcher.each_evened(self, cells: [Rank], shape: [Level]) -> List<Rank> {
  cells.chunks(cells_needed(shape)).list().flat_map(part => @evened(part, shape))
}

// Deals the branches out to parallel groups of this shape, there and back, as teams are picked.
fn dealt(ranked: [Rank], shape: [Level]) -> List<Rank> {
  count = ranked.size / cells_needed(shape)
  var groups = List.filled(count, List<Rank>())
  for turn, branch in ranked.chunks(cells_needed(shape[..shape.size - 1])).list() {
    groups[if turn / count % 2 == 0 { turn % count } else { count - 1 - turn % count }].extend(
      branch
    )
  }

  groups.flat_map(group => group)
}

// Exchanges branches among parallel groups of this shape. The group with the best cell goes first.
fn Matcher.balanced(self, cells: [Rank], shape: [Level]) -> List<Rank> {
  inner = shape[..shape.size - 1]
  branches = @each_evened(cells, inner)
    .chunks(cells_needed(inner))
    .list()
    .map(branch => Branch { capacity: @capacity(branch, inner), cells: branch })
  var groups = branches.chunks(shape[shape.size - 1].count).list().map(group => group.list())
  balance.settle(edit groups)
  groups
    .map(group => @evened(group.flat_map(branch => branch.cells), shape))
    .sorted_by(group => group.min() else panic("a group has cells"))
    .flat_map(group => group)
}

fn Matcher.capacity(self, cells: [Rank], shape: [Level]) -> Int {
  outer = shape.last() else return @capacities[cells[0]]
  inner = shape[..shape.size - 1]
  parts = cells.chunks(cells_needed(inner)).list().map(part => @capacity(part, inner))
  if outer.wiring == :parallel { parts.sum() } else { parts.min() else panic("a group has parts") }
}
