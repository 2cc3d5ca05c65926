// What the outline and the diagram show beside each part, at one moment of a run.
import ./discharge { Frame }
import ./flow { Flow }
import ./layout { Group, Id, Part }
import ./outcome { Outcome }

// Only a cell has a `level`.
pub data Readout { amps: F64, level: F64? = none, is_first: Bool = false }

pub fn readouts(pack: Group, outcome: Outcome, frame: Frame) -> Map<Id, Readout> {
  var found = Map<Id, Readout>()
  add_groups(pack, frame.flow, edit found)
  for index, duty in outcome.duties {
    found[:cell(duty.serial)] = Readout {
      amps: frame.amps[index],
      level: frame.levels[index],
      is_first: duty.is_at_limit,
    }
  }

  found
}

fn add_groups(group: Group, flow: Flow, edit found: Map<Id, Readout>) {
  found[:group(group.number)] = Readout { amps: flow.amps() }
  for index, part in group.parts {
    if part is :group(inner) { add_groups(inner, flow.parts[index], edit found) }
  }
}
