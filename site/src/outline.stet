// The bench as the rows of a tree, and what it means to drop one row on another.
import extra/viewers/nesting { Move }
import extra/viewers/trees { Item }
import ./bench { Bench }
import ./layout { Group, Id, Part }
import ./wording

// The row that holds the cells which aren't in the pack.
pub const spares_row = "spares"

pub fn row_of(id: Id) -> Text {
  match id {
    :cell(serial) => "cell {serial}"
    :group(number) => "group {number}"
  }
}

pub fn id_of(row: Str) -> Id? {
  if row.strip_prefix("cell ") is some(serial) { return :cell(serial) }
  :group(try (try row.strip_prefix("group ")).to_int())
}

pub fn items(bench: Bench) -> List<Item> {
  spares = bench.spares()
  tray = Item {
    id: spares_row,
    label: "Spares",
    detail: spares.size.with_noun("cell"),
    children: spares.map(serial => item(bench.pack, :cell(serial), [])),
    is_branch: true,
    starts_open: true,
  }

  [item(bench.pack, :group(bench.pack), []), tray]
}

fn item(pack: Group, part: Part, route: [Size]) -> Item {
  match part {
    :cell(serial) => Item { id: row_of(part.id()), label: serial }
    :group(group) => Item {
      id: row_of(part.id()),
      label: if route.is_empty() { "Pack" } else { pack.position(route) },
      detail: wording.makeup(group),
      children: List.filled_by(
        group.parts.size,
        index => item(pack, group.parts[index], route + [Size(index)]),
      ),
      is_branch: true,
      starts_open: true,
    }
  }
}

// Returns false if the row can't go where it was dropped.
pub fn drop(edit bench: Bench, move: Move) -> Bool {
  id = id_of(move.id) else return false
  parent = move.parent else return false
  if parent == spares_row {
    if id == :group(bench.pack.number) { return false }
    bench.remove(id)
    return true
  }

  some(:group(group)) = id_of(parent) else return false
  if id is :cell(serial) { bench.place(serial, group) }
  bench.move(id, group, if move.before is some(row) { id_of(row) } else { none })
}
