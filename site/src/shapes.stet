// A pack's shape is the shortest recipe for its circuit: levels whose wiring alternates, and none
// with a count of 1. Two pairs in parallel are just four cells in parallel.
import ./arrange { Level }
import ./layout { Part, Wiring }

// A lone cell has no levels.
pub type Shape = List<Level>

pub fn of_recipe(levels: [Level]) -> Shape {
  var shape: Shape = []
  for level in levels {
    shape = joined(List.filled(level.count, shape), level.wiring) else panic("they're all alike")
  }

  shape
}

// It's none if no recipe builds the part, which mustn't have an empty group.
pub fn of_part(part: Part) -> Shape? {
  :group(group) = part else return []
  var parts = List<Shape>()
  for inner in group.parts { parts.push(try of_part(inner)) }
  joined(parts, group.wiring)
}

// The shape of a group of these parts, unless they differ. A part that's wired as the group is
// counts as its own parts would.
fn joined(take parts: List<Shape>, wiring: Wiring) -> Shape? {
  var count = 0
  for edit part in parts {
    count += if part.last()?.wiring == wiring { (try part.pop()).count } else { 1 }
  }

  if parts.any(part => part != parts[0]) { return none }
  if count == 1 { parts[0] } else { parts[0] + [Level { count, wiring }] }
}

// That's every shape but a lone cell, a single string, and parallel groups in series. Cells that
// are all in parallel count as strings of one.
pub fn has_strings_in_parallel(shape: [Level]) -> Bool {
  shape.size > 2 or shape.last()?.wiring == :parallel
}
