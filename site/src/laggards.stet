// Finds cells whose resistance keeps them from taking their share of the load. The estimate can't,
// since near the limit it's capacity that counts, so this goes by how a full run ended.
import ./cell { Cell, Tray }
import ./discharge { Run }
import ./layout { Group, Route }
import ./numbers { indexes }
import ./placement

// How many cells are suspected at a time.
const most_suspects = 2

// How many of the pack's other cells each suspect is tried against.
const most_partners = 2

// A suspect has at least this many times the resistance of the pack's middling cell, and of any
// that's tried in its place. So a pack of ordinary cells costs no runs.
const least_ratio = 1.5

// A placed cell at the end of the run. `drop` is the volts that its resistance was taking.
data Ending { serial: Text, route: Route, cell: Cell, level: F64, drop: F64 }

// The swaps that might relieve the first cell to reach its limit, each with the laggard first.
pub fn pairs_to_try(run: Run, spares: [Text]) -> List<(Text, Text)> {
  bench = run.circuit.bench
  endings = endings_of(run)
  var pairs = List<(Text, Text)>()
  for suspect in suspects(bench.pack, endings) {
    var fullest = endings
      .filter(
        other => can_relieve(other.cell, suspect.cell) and group_of(other) != group_of(suspect)
      )
      .sorted_by(other => (-other.level).sort_key())
    fullest.truncate(most_partners)
    for partner in ever_better(suspect.cell, spares, bench.tray)
        + fullest.map(other => other.serial) {
      pairs.push((suspect.serial, partner))
    }
  }

  pairs
}

fn endings_of(run: Run) -> List<Ending> {
  (places, cells) = (placement.places(run.circuit.bench.pack), run.circuit.cells())
  List.filled_by(cells.size, index => Ending {
    serial: places[index].serial,
    route: places[index].route,
    cell: cells[index],
    level: run.end().levels[index],
    drop: run.end().amps[index] * cells[index].ohms(),
  })
}

// The cells of high resistance that share a load with the first to reach its limit, with the
// largest drop first.
fn suspects(pack: Group, endings: [Ending]) -> List<Ending> {
  first = endings.min_by(ending => ending.level.sort_key()) else panic("a circuit has a cell")
  depth = indexes(first.route.size).find_where(
    depth => pack.part_at(first.route[..depth]) is some(:group(group))
      and group.wiring == :parallel
      and group.parts.size > 1
  ) else return []

  median = endings.sorted_by(ending => ending.cell.resistance)[(endings.size - 1) / 2].cell
  var sharing = endings
    .filter(ending => ending.route.starts_with(first.route[..depth]))
    .filter(ending => ending.cell.ohms() >= median.ohms() * least_ratio)
    .sorted_by(ending => (-ending.drop).sort_key())
  sharing.truncate(most_suspects)
  sharing
}

fn group_of(ending: Ending) -> [Size] { ending.route[..ending.route.size - 1] }

fn can_relieve(cell: Cell, suspect: Cell) -> Bool {
  cell.nominal == suspect.nominal and cell.ohms() * least_ratio <= suspect.ohms()
}

// The largest spare that could relieve the suspect, then the largest that could relieve that one,
// and so on. Which is best depends on the load and the curve.
fn ever_better(suspect: Cell, spares: [Text], tray: Tray) -> List<Text> {
  var found = List<Text>(), last = suspect
  for serial in spares.sorted_by(serial => (-tray[serial].capacity, tray[serial].resistance)) {
    if not can_relieve(tray[serial], last) { continue }
    found.push(serial)
    last = tray[serial]
  }

  found
}
