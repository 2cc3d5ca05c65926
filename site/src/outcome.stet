// The figures that sum up a discharge.
import ./cell { Cell }
import ./discharge { Run }
import ./layout { in_order, is_at }
import ./placement { places }

// A cell that ends within this much of the limit has reached it, as cells that are alike all do.
const level_tolerance = 1e-6

// What one cell went through. `stranded` is the Ah that it still had above the limit at the end.
pub data Duty {
  key serial: Text,
  position: Text,
  cell: Cell,
  mean_amps: F64,
  peak_amps: F64,
  lowest_volts: F64,
  stranded: F64,
  is_at_limit: Bool,
}

// `duties` are in the outline's order. `usable` is the Ah that the cells began with above the
// limit.
pub data Outcome { hours: F64, delivered: F64, stranded: F64, usable: F64, duties: List<Duty> }

pub fn Outcome.of(run: Run) -> Outcome {
  claim result.duties.map(duty => duty.serial) == in_order(:group(run.circuit.bench.pack))
  claim every duty in result.duties { is_at(run.circuit.bench.pack, duty.serial, duty.position) }

  pack = run.circuit.bench.pack
  var duties = List<Duty>(), stranded = 0.0, usable = 0.0
  for index, place in places(pack) {
    duty = duty_of(run, index, place.serial, pack.position(place.route))
    stranded += duty.stranded
    usable += duty.cell.amp_hours() * (1.0 - run.conditions.floor())
    duties.push(duty)
  }

  hours = run.end().hours
  Outcome { hours, delivered: hours * run.conditions.load, stranded, usable, duties }
}

fn duty_of(run: Run, index: Size, serial: Text, position: Text) -> Duty {
  cell = run.circuit.bench.tray[serial]
  var peak_amps = 0.0, lowest_volts = F64.infinity()
  for frame in run.frames {
    open_volts = cell.volts() * run.conditions.curve.voltage(frame.levels[index])
    peak_amps = max(peak_amps, frame.amps[index])
    lowest_volts = min(lowest_volts, open_volts - frame.amps[index] * cell.ohms())
  }

  level = run.end().levels[index]
  left = level - run.conditions.floor()
  Duty {
    serial,
    position,
    cell,
    mean_amps: (1.0 - level) * cell.amp_hours() / run.end().hours,
    peak_amps,
    lowest_volts,
    stranded: left * cell.amp_hours(),
    is_at_limit: left < level_tolerance,
  }
}

// The peak current for the cell's capacity, in C.
pub fn Duty.peak_rate(self) -> F64 { @peak_amps / @cell.amp_hours() }

// The cells that end the discharge. There's one, unless several get to the limit together.
pub fn Outcome.first_to_limit(self) -> List<Duty> { @duties.filter(duty => duty.is_at_limit) }

pub fn Outcome.hardest_worked(self) -> Duty {
  @duties.max_by(duty => duty.peak_rate().sort_key()) else panic("a circuit has a cell")
}

// The most current that any cell carries at any moment.
pub fn Outcome.peak_amps(self) -> F64 {
  var peak = 0.0
  for duty in @duties { peak = max(peak, duty.peak_amps) }
  peak
}

pub fn Outcome.stranded_share(self) -> F64 { @stranded / @usable }

// The model only stops for charge. This finds the cell whose voltage sags furthest, if that's below
// two thirds of its nominal one, where a real pack would have been cut off already.
pub fn Outcome.sagging(self) -> Duty? {
  @duties
    .filter(duty => duty.lowest_volts < duty.cell.volts() * 2.0 / 3.0)
    .min_by(duty => (duty.lowest_volts / duty.cell.volts()).sort_key())
}
