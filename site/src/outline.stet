// The bench as the rows of a tree, and what it means to drop one row on another.
import extra/viewers/nesting { Move }
import extra/viewers/trees { Item }
import ./bench { Bench }
import ./layout { Group, Id, Part }
import ./wording

// The rows that hold the cells which aren't in the pack.
pub const spares_row = "spares"
pub const rejects_row = "rejects"

// A row that's picked or dragged stands for the very part that it was drawn for.
pub proof fn rows_name_their_parts(id: Id) {
  claim id_of(row_of(id)) == some(id) and row_of(id) != spares_row and row_of(id) != rejects_row
}

pub fn row_of(id: Id) -> Text {
  match id {
    :cell(serial) => "cell {serial}"
    :group(number) => "group {number}"
  }
}

pub fn id_of(row: Str) -> Id? {
  if row.strip_prefix("cell ") is some(serial) { return :cell(serial) }
  :group(try (try row.strip_prefix("group ")).to_int())
}

pub fn items(bench: Bench) -> List<Item> {
  spares = bench.spares()
  tray = Item {
    id: spares_row,
    label: "Spares",
    detail: spares.size.with_noun("cell"),
    children: spares.map(serial => item(bench.pack, :cell(serial), [])),
    is_branch: true,
    starts_open: true,
  }

  var found: List<Item> = [item(bench.pack, :group(bench.pack), []), tray]
  rejects = bench.rejects()
  if not rejects.is_empty() {
    found.push(Item {
      id: rejects_row,
      label: "Rejects",
      detail: rejects.size.with_noun("cell"),
      children: rejects.map(serial => reject_item(bench, serial)),
      starts_open: true,
    })
  }

  found
}

// A row is only one line high, so each reason has its own, with no label.
fn reject_item(bench: Bench, serial: Text) -> Item {
  reasons = bench.reasons(serial).map(reason => wording.reasons([reason]))
  Item {
    id: row_of(:cell(serial)),
    label: serial,
    children: reasons.map(reason => Item { id: "{reason}: {serial}", label: "", detail: reason }),
    starts_open: true,
  }
}

// The rejects' rows can't be dragged, and take no others.
pub fn locked_rows(all: [Item]) -> List<Text> {
  all.filter(top => top.id == rejects_row).flat_map(rows_in)
}

fn rows_in(top: Item) -> List<Text> { [top.id] + top.children.flat_map(inner => rows_in(inner)) }

fn item(pack: Group, part: Part, route: [Size]) -> Item {
  match part {
    :cell(serial) => Item { id: row_of(part.id()), label: serial }
    :group(group) => Item {
      id: row_of(part.id()),
      label: if route.is_empty() { "Pack" } else { pack.position(route) },
      detail: wording.makeup(group),
      children: List.filled_by(
        group.parts.size,
        index => item(pack, group.parts[index], route + [Size(index)]),
      ),
      is_branch: true,
      starts_open: true,
    }
  }
}

// Returns false if the row can't go where it was dropped.
pub fn drop(edit bench: Bench, move: Move) -> Bool {
  claim result or identical(bench, old bench)

  id = id_of(move.id) else return false
  parent = move.parent else return false
  if id is :cell(serial) and not bench.accepts(serial) { return false }
  if parent == spares_row {
    if id == :group(bench.pack.number) { return false }
    bench.remove(id)
    return true
  }

  some(:group(group)) = id_of(parent) else return false
  before = if move.before is some(row) { id_of(row) } else { none }
  var changed = bench
  if id is :cell(serial) { changed.place(serial, group) }
  if not changed.move(id, group, before) { return false }
  bench = changed
  true
}
