// How a current divides through the pack at one instant. Each cell is a voltage behind a
// resistance, and so is each group when it's seen from outside.
import ./layout { Group, Part }

// Currents are whole nanoamps, so that branches can add up exactly.
const nanoamps_per_amp = 1e9

// Far more than any load can cause. It only keeps the conversion from a float in range.
const max_nanoamps = 1 << 52

pub data Source { volts: F64, ohms: F64 }

// The current through a part, in nanoamps, and through each of the parts inside it.
pub data Flow { current: Int, parts: List<Flow> = [] }

// A part's source, with those of the parts inside it.
data Equivalent { source: Source, parts: List<Equivalent> = [] }

// At every depth, the parts of a series group each carry its current, and the branches of a
// parallel group add up to its current.
pub spec fn is_conserved(flow: Flow, part: Part) -> Bool {
  :group(group) = part else return flow.parts.is_empty()
  spec adds_up = match group.wiring {
    :series => flow.parts.all(inner => inner.current == flow.current)
    :parallel => flow.parts.is_empty() or flow.parts.sum(inner => inner.current) == flow.current
  }

  adds_up
    and flow.parts.size == group.parts.size
    and every index in 0..group.parts.size { is_conserved(flow.parts[index], group.parts[index]) }
}

// The ends of a flow, which are its cells', in the outline's order.
pub spec fn cell_flows(flow: Flow) -> List<Flow> {
  if flow.parts.is_empty() { [flow] } else { flow.parts.flat_map(part => cell_flows(part)) }
}

// The flow through the part at the end of `route`.
pub spec fn Flow.at(self, route: [Size]) -> Flow? {
  [index, ..] = route else return self
  inner = @parts.get(index) else return none
  inner.at(route[1..])
}

pub fn nanoamps(amps: F64) -> Int {
  claim if 0.0 <= amps <= 10_000.0 { (F64(result) / 1e9 - amps).abs() <= 1e-9 }

  (amps * nanoamps_per_amp).round().to_int_clamped(-max_nanoamps, max_nanoamps)
}

pub fn Flow.amps(self) -> F64 {
  claim identical(result, F64(@current) / 1e9)

  F64(@current) / nanoamps_per_amp
}

// The amps through each cell, in the outline's order.
pub fn Flow.cell_amps(self) -> List<F64> {
  claim identical(result, cell_flows(self).map(cell => cell.amps()))

  var amps = List<F64>()
  @add_cell_amps(edit amps)
  amps
}

fn Flow.add_cell_amps(self, edit amps: List<F64>) {
  claim identical(amps, old amps + cell_flows(self).map(cell => cell.amps()))

  if @parts.is_empty() { amps.push(@amps()) }
  spec before = amps
  for index, part in @parts {
    invariant identical(
      amps,
      before + @parts[..index].flat_map(done => cell_flows(done)).map(cell => cell.amps()),
    )

    part.add_cell_amps(edit amps)
  }
}

// Draws `current` from the pack, whose cells are `sources` in the outline's order. Returns how it
// divides, and the voltage at the pack's terminals.
pub fn solve(pack: Group, sources: [Source], current: Int) -> (Flow, F64) {
  claim result.0.current == current and is_conserved(result.0, :group(pack))

  var next: Size = 0
  whole = combine(pack, sources, edit next)
  flow = divide(pack, whole, current)
  (flow, whole.source.volts - flow.amps() * whole.source.ohms)
}

// `next` is the place among `sources` of the group's first cell.
fn combine(group: Group, sources: [Source], edit next: Size) -> Equivalent {
  var parts = List<Equivalent>()
  for part in group.parts {
    match part {
      :group(inner) => parts.push(combine(inner, sources, edit next))
      :cell(_) => {
        parts.push(Equivalent { source: sources[next] })
        next += 1
      }
    }
  }

  source = if group.wiring == :series { in_series(parts) } else { in_parallel(parts) }
  Equivalent { source, parts }
}

fn in_series(parts: [Equivalent]) -> Source {
  var volts = 0.0, ohms = 0.0
  for part in parts {
    volts += part.source.volts
    ohms += part.source.ohms
  }

  Source { volts, ohms }
}

// This is Millman's theorem: the branches' voltages are averaged, weighted by their conductances.
fn in_parallel(parts: [Equivalent]) -> Source {
  var siemens = 0.0, shorted_amps = 0.0
  for part in parts {
    siemens += 1.0 / part.source.ohms
    shorted_amps += part.source.volts / part.source.ohms
  }

  Source { volts: shorted_amps / siemens, ohms: 1.0 / siemens }
}

fn divide(group: Group, whole: Equivalent, current: Int) -> Flow {
  require whole.parts.size == group.parts.size

  claim result.current == current and is_conserved(result, :group(group))

  currents = match group.wiring {
    :series => List.filled(group.parts.size, current)
    :parallel => branch_currents(whole, current)
  }

  var parts = List<Flow>()
  for index, part in group.parts {
    invariant parts.map(flow => flow.current) == currents[..index]

    parts.push(match part {
      :cell(_) => Flow { current: currents[index] }
      :group(inner) => divide(inner, whole.parts[index], currents[index])
    })
  }

  Flow { current, parts }
}

// Gives each branch the current that brings it to the voltage that they all share. It's the running
// total that gets rounded, so the errors don't pile up on the last branch.
fn branch_currents(whole: Equivalent, current: Int) -> List<Int> {
  claim result.size == whole.parts.size
  claim result.is_empty() or result.sum() == current

  shared_volts = whole.source.volts - F64(current) / nanoamps_per_amp * whole.source.ohms
  var currents = List<Int>(), exact_total = 0.0, given = 0
  for index, branch in whole.parts {
    invariant if index > 0 and index == whole.parts.size { given == current }

    exact_total += (branch.source.volts - shared_volts) / branch.source.ohms
    total = if index == whole.parts.size - 1 { current } else { nanoamps(exact_total) }
    currents.push(total - given)
    given = total
  }

  currents
}
