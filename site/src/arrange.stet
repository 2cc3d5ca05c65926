// Builds a regular pack from a recipe, such as "4 in parallel, and 6 of those in series".
import ./bench { Bench }
import ./cell { Tray }
import ./circuit { is_sound, rated }
import ./layout { Group, Part, Wiring }
import ./screening { Screening }

pub type Count = Int where 1 <= it <= 1000, "A count has to be from 1 to 1,000."

// A recipe's first level joins cells, and each later one joins the groups of the level before.
pub data Level { count: Count, wiring: Wiring }

pub fn in_parallel(count: Count) -> Level { Level { count, wiring: :parallel } }

pub fn in_series(count: Count) -> Level { Level { count, wiring: :series } }

pub fn cells_needed(levels: [Level]) -> Int {
  var needed = 1
  for level in levels { needed *= level.count }
  needed
}

// Fills the pack in the tray's order, skipping rejects. Returns none if that leaves too few cells.
pub fn arranged(tray: Tray, levels: [Level], screening: Screening = Screening {}) -> Bench? {
  (needed, usable) = (cells_needed(levels), screening.accepted(tray))
  if needed > usable.size { return none }
  filled(tray, screening, usable[..needed], levels)
}

// Puts these cells in the recipe's places, in their order.
pub fn filled(tray: Tray, screening: Screening, serials: [Text], levels: [Level]) -> Bench? {
  claim if result is some(bench) {
    identical(bench.tray, tray) and identical(bench.screening, screening)
  }

  claim if result is some(bench) and are_alike(serials.map(serial => Part.cell(serial)), tray) {
    is_sound(:group(bench.pack), tray)
  }

  var parts = serials.map(serial => Part.cell(serial)), number = 0
  for level in levels {
    invariant if are_alike(serials.map(serial => Part.cell(serial)), tray) {
      are_alike(parts, tray)
    }

    spec before = parts
    parts = joined(parts, level, number)
    proof {
      if are_alike(before, tray) { stay_alike(before, parts, level, tray) }
    }

    number += parts.size
  }

  [:group(pack)] = parts else return none
  Bench.of(tray, pack, screening: screening)
}

// Makes groups of the parts, and numbers them from the one after `last_number`.
fn joined(parts: [Part], level: Level, last_number: Int) -> List<Part> {
  claim every part in result { is_joined_from(part, parts, level) }

  List.filled_by(parts.size / level.count, index => Part.group(Group {
    number: last_number + index + 1,
    wiring: level.wiring,
    parts: parts[index * level.count..(index + 1) * level.count],
  }))
}

spec fn is_joined_from(part: Part, parts: [Part], level: Level) -> Bool {
  part is :group(group)
    and group.wiring == level.wiring
    and group.parts.size == level.count
    and every inner in group.parts { parts.has(inner) }
}

// Whether none of the parts would be refused, and they all have one nominal voltage.
pub spec fn are_alike(parts: [Part], tray: Tray) -> Bool {
  every part in parts {
    is_sound(part, tray) and rated(part, tray) == rated(parts[0], tray)
  }
}

proof fn stay_alike(parts: [Part], groups: [Part], level: Level, tray: Tray) {
  require are_alike(parts, tray), every group in groups { is_joined_from(group, parts, level) }

  claim are_alike(groups, tray)

  prove every part in groups {
    is_sound(part, tray)
      and rated(part, tray)
        == rated(parts[0], tray) * if level.wiring == :series { level.count } else { 1 }
  }
}

// A starting point for a tray of `size` cells, with groups of up to four in series.
pub fn suggested(size: Int) -> List<Level> {
  side_by_side = if size >= 12 { 4 } else if size >= 4 { 2 } else { 1 }
  in_line = in_series((size / side_by_side).clamp(1, 1000))
  if side_by_side == 1 { [in_line] } else { [in_parallel(side_by_side), in_line] }
}
