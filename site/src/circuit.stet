// Decides whether a pack may be discharged. The model only accepts a Circuit, and the only way to
// get one is to pass the check here.
import ./bench { Bench }
import ./cell { Cell, Tray }
import ./layout { Group, Part, in_order }

pub type Circuit { pub readonly bench: Bench }
  claim is_sound(:group(@bench.pack), @bench.tray)

// Why a pack is refused. Each names a group by its number, and a mismatch has its branches' mV.
pub type Fault = mismatch(group: Int, nominals: List<Int>) | empty(group: Int)

pub fn Fault.group(self) -> Int {
  match self {
    :mismatch(number, _) | :empty(number) => number
  }
}

// Voltages add up in series. A parallel group has that of its branches, of which this takes the
// first.
pub spec fn rated(part: Part, tray: Tray) -> Int {
  match part {
    :cell(serial) => tray.get(serial)?.nominal else 0
    :group(group) => if group.wiring == :series {
      group.parts.sum(inner => rated(inner, tray))
    } else if group.parts.is_empty() {
      0
    } else {
      rated(group.parts[0], tray)
    }
  }
}

// No group at any depth is empty, or has parallel branches whose nominal voltages differ.
pub spec fn is_sound(part: Part, tray: Tray) -> Bool {
  :group(group) = part else return true
  spec is_matched = every a in group.parts {
    every b in group.parts { rated(a, tray) == rated(b, tray) }
  }

  not group.parts.is_empty()
    and (group.wiring == :series or is_matched)
    and group.parts.all(inner => is_sound(inner, tray))
}

// A part's nominal voltage, in mV.
pub fn nominal(part: Part, tray: Tray) -> Int {
  claim result == rated(part, tray)

  match part {
    :cell(serial) =>
      (tray.get(serial) else panic("a bench's pack only has its tray's cells")).nominal
    :group(group) => match group.wiring {
      :series => group.parts.sum(inner => nominal(inner, tray))
      :parallel => nominal(group.parts.first() else return 0, tray)
    }
  }
}

// Every fault in a group, with the innermost first, since those are often the cause of the rest.
pub fn faults(group: Group, tray: Tray) -> List<Fault> {
  claim result.is_empty() == is_sound(:group(group), tray)

  var found = List<Fault>()
  for part in group.parts {
    if part is :group(inner) { found.append(faults(inner, tray)) }
  }

  if group.parts.is_empty() {
    found.push(:empty(group.number))
  } else if group.wiring == :parallel {
    nominals = group.parts.map(part => nominal(part, tray))
    if nominals.any(each => each != nominals[0]) { found.push(:mismatch(group.number, nominals)) }
  }

  found
}

pub fn Circuit.of(bench: Bench) -> Circuit? {
  claim (result is not none) == is_sound(:group(bench.pack), bench.tray)
  claim if result is some(circuit) { identical(circuit.bench, bench) }

  if faults(bench.pack, bench.tray).is_empty() { Circuit { bench } } else { none }
}

pub spec fn are_its_cells(cells: [Cell], bench: Bench) -> Bool {
  spec serials = in_order(:group(bench.pack))
  cells.size == serials.size
    and every index, serial in serials { bench.tray.get(serial) == cells[index] }
}

// The pack's cells, in the outline's order.
pub fn Circuit.cells(self) -> List<Cell> {
  claim are_its_cells(result, @bench)

  @bench.pack.serials().map(serial => @bench.tray[serial])
}

// The harm to rule out, said of the cells themselves: two that sit side by side in parallel, at any
// depth, never differ in nominal voltage, so neither is charged hard by the other.
pub proof fn neighbors_match(circuit: Circuit, route: [Size], group: Group, a: Text, b: Text) {
  require circuit.bench.pack.part_at(route) == some(:group(group))
  require group.wiring == :parallel, group.parts.has(:cell(a)), group.parts.has(:cell(b))

  claim (circuit.bench.tray.get(a)?.nominal else 0) == (circuit.bench.tray.get(b)?.nominal else 0)

  sound_throughout(circuit.bench.pack, circuit.bench.tray, route)
}

proof fn sound_throughout(pack: Group, tray: Tray, route: [Size]) {
  require is_sound(:group(pack), tray)

  claim if pack.part_at(route) is some(part) { is_sound(part, tray) }

  if route.size > 0 and pack.parts.get(route[0]) is some(:group(inner)) {
    sound_throughout(inner, tray, route[1..])
  }
}
