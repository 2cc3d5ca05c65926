// Discharges a pack from full at a steady current, until the first cell reaches its limit.
import ./bench { Bench }
import ./cell { Cell }
import ./circuit { Circuit, are_its_cells }
import ./curve { Curve }
import ./flow { Flow, Source, cell_flows, is_conserved, nanoamps }
import ./layout { Group, in_order }

pub type Amps = F64 where 0.01 <= it <= 10_000.0, "The load has to be from 0.01 to 10,000 A."
pub type Percent = Int where 0 <= it <= 90, "The limit has to be a whole number from 0 to 90."

// `limit` is the state of charge that no cell may go below.
pub data Conditions { load: Amps, limit: Percent = 0, curve: Curve = :sloped }

// The pack at one moment. `amps` and `levels` have an item for each cell, in the outline's order.
pub data Frame { hours: F64, flow: Flow, amps: List<F64>, levels: List<F64> }

// A whole discharge. Its first frame is the moment that the load is connected.
pub type Run {
  pub readonly circuit: Circuit,
  pub readonly conditions: Conditions,
  pub readonly frames: List<Frame>,
}
  claim not @frames.is_empty()
  // At every moment the pack carries the load, and the currents add up in every group. Each
  // cell's `amps` is its share of those very currents.
  claim every frame in @frames { carries(frame, @circuit.bench.pack, @conditions.load) }
  // Every cell begins full, and from one moment to the next it's drained by its own `amps`.
  claim @frames[0].hours == 0.0 and @frames[0].levels.all(level => level == 1.0)
  claim every at in 1..@frames.size {
    any hours: F64 {
      drains(@frames[at - 1], @frames[at], hours, @circuit.bench, @conditions.limit)
    }
  }

pub spec fn carries(frame: Frame, pack: Group, load: F64) -> Bool {
  frame.flow.current == nanoamps(load)
    and is_conserved(frame.flow, :group(pack))
    and identical(frame.amps, cell_flows(frame.flow).map(cell => cell.amps()))
}

// Whether `next` comes `hours` after `now`, and each cell has lost amps × hours of its capacity,
// but hasn't gone below the limit.
pub spec fn drains(now: Frame, next: Frame, hours: F64, bench: Bench, limit: Percent) -> Bool {
  spec serials = in_order(:group(bench.pack))
  identical(next.hours, now.hours + hours)
    and now.levels.size == serials.size
    and next.levels.size == serials.size
    and next.amps.size >= serials.size
    and every index, serial in serials {
      bench.tray.get(serial) is some(cell)
        and identical(
          next.levels[index],
          max(
            F64(limit) / 100.0,
            now.levels[index] - next.amps[index] * hours / (F64(cell.capacity) / 1e6),
          ),
        )
    }
}

// Each step is about long enough for the fastest cell to give this share of its usable charge.
const share_per_step = 0.005

// The level at which a cell is at its limit.
pub fn Conditions.floor(self) -> F64 { F64(@limit) / 100.0 }

pub fn Run.of(circuit: Circuit, conditions: Conditions) -> Run {
  claim identical(result.circuit, circuit) and identical(result.conditions, conditions)

  pack = circuit.bench.pack
  cells = circuit.cells()
  var frames: List<Frame> = [solve_step(pack, cells, conditions, List.filled(cells.size, 1.0), 0.0)]
  loop {
    (frame, is_last) = next_frame(circuit.bench, cells, conditions, frames[frames.size - 1])
    frames.push(frame)
    if is_last { return Run { circuit, conditions, frames } }
  }
}

pub fn Run.end(self) -> read Frame { @frames[@frames.size - 1] }

// The voltage at the pack's terminals. A step's own is only an estimate, so this is worked out
// afresh.
pub fn Run.volts_at(self, frame: Frame) -> F64 {
  sources = sources_for(@circuit.cells(), @conditions.curve, frame.levels, 0.0)
  flow.solve(@circuit.bench.pack, sources, frame.flow.current).1
}

// Returns the frame that follows `now`, and whether a cell has reached its limit there.
fn next_frame(bench: Bench, cells: [Cell], conditions: Conditions, now: Frame) -> (Frame, Bool) {
  proved require are_its_cells(cells, bench) and now.levels.size == cells.size

  claim carries(result.0, bench.pack, conditions.load)
  claim any hours: F64 { drains(now, result.0, hours, bench, conditions.limit) }

  floor = conditions.floor()
  step = share_per_step * (1.0 - floor) / fastest_rate(cells, now.amps)
  var frame = solve_step(bench.pack, cells, conditions, now.levels, step)

  // The last step is cut short, so that it ends just as the first cell reaches its limit.
  hours_left = hours_to_floor(cells, frame, floor)
  hours = min(step, hours_left)
  for index, cell in cells {
    frame.levels[index] =
      max(floor, frame.levels[index] - frame.amps[index] * hours / cell.amp_hours())
  }

  frame.hours = now.hours + hours
  prove drains(now, frame, hours, bench, conditions.limit)
  (frame, hours_left <= step)
}

// Finds the currents for a step of `hours` that begins at `levels`.
fn solve_step(
  pack: Group,
  cells: [Cell],
  conditions: Conditions,
  levels: [F64],
  hours: F64,
) -> Frame {
  claim carries(result, pack, conditions.load)
  claim result.hours == 0.0 and identical(result.levels, levels)

  sources = sources_for(cells, conditions.curve, levels, hours)
  (divided, _) = flow.solve(pack, sources, nanoamps(conditions.load))
  Frame { hours: 0.0, amps: divided.cell_amps(), flow: divided, levels }
}

fn sources_for(cells: [Cell], curve: Curve, levels: [F64], hours: F64) -> List<Source> {
  List.filled_by(cells.size, index => source(cells[index], curve, levels[index], hours))
}

// The voltage that a cell loses by emptying during a step is in proportion to its current, so it
// acts as more resistance. That makes this an implicit step, which stays steady however long it is.
pub fn source(cell: Cell, curve: Curve, level: F64, hours: F64) -> Source {
  sag = cell.volts() * curve.slope(level) * hours / cell.amp_hours()
  Source { volts: cell.volts() * curve.voltage(level), ohms: cell.ohms() + sag }
}

// The highest current for a cell's capacity, in C.
fn fastest_rate(cells: [Cell], amps: [F64]) -> F64 {
  var fastest = 0.0
  for index, cell in cells { fastest = max(fastest, amps[index] / cell.amp_hours()) }
  fastest
}

// How long until the first cell is down to `floor`, if the currents stay as they are.
fn hours_to_floor(cells: [Cell], frame: Frame, floor: F64) -> F64 {
  var soonest = F64.infinity()
  for index, cell in cells {
    if frame.amps[index] <= 0.0 { continue }
    soonest = min(soonest, (frame.levels[index] - floor) * cell.amp_hours() / frame.amps[index])
  }

  soonest
}

// The harm to rule out: a run that takes a cell below the limit that was set for it.
pub proof fn keeps_to_the_limit(run: Run, at: Size, cell: Size) {
  require at < run.frames.size, cell < run.frames[at].levels.size

  claim not run.frames[at].levels[cell] < F64(run.conditions.limit) / 100.0
}
