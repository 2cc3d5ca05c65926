// What the outline and the diagram show beside each part, at one moment of a run.
import ./cell { Tray }
import ./circuit { is_sound }
import ./discharge { Frame, Run, carries }
import ./flow { Flow, cell_flows, is_conserved }
import ./layout { Group, Id, Part, Route, in_order, uses }
import ./outcome { Outcome }

part proofs/readout

// Only a cell has a `level`.
pub data Readout { amps: F64, level: F64? = none, is_first: Bool = false }

pub fn readouts(run: Run, outcome: Outcome, frame: Frame) -> Map<Id, Readout> {
  // At any depth, what's shown beside a cell or a group is its own current, of those that add up.
  claim if belong_to(run, outcome, frame) {
    every route: Route {
      if run.circuit.bench.pack.part_at(route) is some(part) {
        shows(result, part.id(), frame.flow.at(route))
      }
    }
  }

  bench = run.circuit.bench
  var found = Map<Id, Readout>()
  add_groups(bench.pack, frame.flow, edit found)
  spec groups = found
  prove every serial: Text { in_order(:group(bench.pack)).count_of(serial) <= 1 } by {
    layout.in_order_as_often_as_used(:group(bench.pack), serial)
  }

  for index, duty in outcome.duties {
    invariant every number: Int {
      identical(found.get(:group(number)), groups.get(:group(number)))
    }

    invariant if belong_to(run, outcome, frame) {
      every done in 0..index {
        found.get(:cell(outcome.duties[done].serial)) is some(readout)
          and identical(readout.amps, frame.amps[done])
      }
    }

    found[:cell(duty.serial)] = Readout {
      amps: frame.amps[index],
      level: frame.levels[index],
      is_first: duty.is_at_limit,
    }
  }

  prove every route: Route {
    if belong_to(run, outcome, frame) and bench.pack.part_at(route) is some(:cell(serial)) {
      shows(found, :cell(serial), frame.flow.at(route))
    }
  } by {
    cells_line_up(bench.pack, bench.tray, frame.flow, route)
  }

  found
}

pub spec fn shows(readouts: Map<Id, Readout>, id: Id, flow: Flow?) -> Bool {
  flow is some(own) and readouts.get(id) is some(readout) and identical(readout.amps, own.amps())
}

// This is true of the run's own outcome, and of each of its frames.
pub spec fn belong_to(run: Run, outcome: Outcome, frame: Frame) -> Bool {
  spec pack = run.circuit.bench.pack
  outcome.duties.map(duty => duty.serial) == in_order(:group(pack))
    and carries(frame, pack, run.conditions.load)
}

fn add_groups(group: Group, flow: Flow, edit found: Map<Id, Readout>) {
  proved require every id: Id { uses(:group(group), id) <= 1 }

  claim every id: Id {
    uses(:group(group), id) > 0 or identical(found.get(id), (old found).get(id))
  }

  claim every route: Route {
    if group.part_at(route) is some(:group(inner)) {
      shows(found, :group(inner.number), flow.at(route))
    }
  }

  found[:group(group.number)] = Readout { amps: flow.amps() }
  for index, part in group.parts {
    invariant every id: Id {
      uses(:group(group), id) > 0 or identical(found.get(id), (old found).get(id))
    }

    invariant shows(found, :group(group.number), flow)
    invariant every route: Route {
      if route.size > 0 and route[0] < index and group.part_at(route) is some(:group(inner)) {
        shows(found, :group(inner.number), flow.at(route))
          and layout.uses_in(group.parts[..index], :group(inner.number)) > 0
      }
    }

    prove every id: Id {
      layout.uses_in(group.parts[..index], id) + uses(part, id) <= layout.uses_in(group.parts, id)
    }

    prove every route: Route {
      if part is :group(outer) and outer.part_at(route) is some(:group(inner)) {
        uses(part, :group(inner.number)) > 0
      }
    } by {
      if part is :group(outer) and outer.part_at(route) is some(:group(inner)) {
        layout.holds_own_parts(outer, route, inner, part.id())
      }
    }

    if part is :group(inner) { add_groups(inner, flow.parts[index], edit found) }
  }
}
