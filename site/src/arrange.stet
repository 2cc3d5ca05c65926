// Builds a regular pack from a recipe, such as "4 in parallel, and 6 of those in series".
import ./bench { Bench }
import ./cell { Tray }
import ./layout { Group, Part, Wiring }
import ./screening { Screening }

pub type Count = Int where 1 <= it <= 1000, "A count has to be from 1 to 1,000."

// A recipe's first level joins cells, and each later one joins the groups of the level before.
pub data Level { count: Count, wiring: Wiring }

pub fn cells_needed(levels: [Level]) -> Int {
  var needed = 1
  for level in levels { needed *= level.count }
  needed
}

// Fills the pack in the tray's order, skipping rejects. Returns none if that leaves too few cells.
pub fn arranged(tray: Tray, levels: [Level], screening: Screening = Screening {}) -> Bench? {
  (needed, usable) = (cells_needed(levels), screening.accepted(tray))
  if needed > usable.size { return none }
  filled(tray, screening, usable[..needed], levels)
}

// Puts these cells in the recipe's places, in their order.
pub fn filled(tray: Tray, screening: Screening, serials: [Text], levels: [Level]) -> Bench? {
  var parts = serials.map(serial => Part.cell(serial)), number = 0
  for level in levels {
    var groups = List<Part>()
    for members in parts.chunks(level.count) {
      number += 1
      groups.push(:group(Group { number, wiring: level.wiring, parts: members }))
    }

    parts = groups
  }

  [:group(pack)] = parts else return none
  Bench.of(tray, pack, screening: screening)
}

// A starting point for a tray of `size` cells, with groups of up to four in series.
pub fn suggested(size: Int) -> List<Level> {
  side_by_side = if size >= 12 { 4 } else if size >= 4 { 2 } else { 1 }
  in_line = Level { count: (size / side_by_side).clamp(1, 1000), wiring: :series }
  if side_by_side == 1 {
    [in_line]
  } else {
    [Level { count: side_by_side, wiring: :parallel }, in_line]
  }
}
