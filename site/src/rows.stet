// An outline as a flat list, which can be saved however deeply its groups are nested.
import ./layout { Group, Part, Wiring }

// A group's row comes after those of its parts, and says how many it has.
pub type Row = cell(Text) | group(number: Int, wiring: Wiring, size: Size)

pub fn flatten(group: Group) -> List<Row> {
  var rows = List<Row>()
  for part in group.parts {
    match part {
      :cell(serial) => rows.push(:cell(serial))
      :group(inner) => rows.append(flatten(inner))
    }
  }

  rows + [Row.group(group.number, group.wiring, group.parts.size)]
}

// Returns none unless the rows make up one group.
pub fn rebuild(rows: [Row]) -> Group? {
  var parts = List<Part>()
  for row in rows {
    match row {
      :cell(serial) => parts.push(:cell(serial))
      :group(number, wiring, size) => {
        if size > parts.size { return none }
        inside = parts.split_off(parts.size - size)
        parts.push(:group(Group { number, wiring, parts: inside }))
      }
    }
  }

  [:group(pack)] = parts else return none
  pack
}

test "any outline is rebuilt as it was" (group: Group) { expect rebuild(flatten(group)) == group }

test "rows that aren't one whole group are refused" {
  pair = Row.group(1, :series, 2)
  expect rebuild([]) is none and rebuild([:cell("A")]) is none
  expect rebuild([:cell("A"), pair]) is none
  expect rebuild([:cell("A"), :cell("B"), :cell("C"), pair]) is none
  expect rebuild([:cell("A"), :cell("B"), pair, :cell("C")]) is none
}
