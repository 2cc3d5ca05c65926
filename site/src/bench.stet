// The workbench: a tray of measured cells, and the pack that's built from them. Other files can
// only change it through the functions here, so none of them can use a cell twice.
import ./cell { Tray }
import ./layout { Group, Id, Part, exchanged, uses, uses_in }
import ./marks { after_swap, is_kept, line }
import ./rows

pub type Bench { pub readonly tray: Tray, pub readonly pack: Group }
  // Each cell of the tray is in the pack at most once, and no other cell is in it at all.
  claim uses_cells_once(@tray, @pack)
  // Edits and the currents on show find a group by its number, so no two groups may share one.
  claim numbers_groups_once(@pack)

pub spec fn uses_cells_once(tray: Tray, pack: Group) -> Bool {
  every serial: Text {
    uses_in(pack.parts, :cell(serial)) <= if tray.has(serial) { 1 } else { 0 }
  }
}

pub spec fn numbers_groups_once(pack: Group) -> Bool {
  every number: Int { uses(:group(pack), :group(number)) <= 1 }
}

// Whether two packs are made of the very same cells.
pub spec fn has_same_cells(a: Group, b: Group) -> Bool {
  every serial: Text {
    uses_in(a.parts, :cell(serial)) == uses_in(b.parts, :cell(serial))
  }
}

// A bench whose cells are all still in the tray.
pub fn Bench.new(tray: Tray) -> Bench { Bench { tray, pack: Group { number: 1, wiring: :series } } }

// Accepts a pack that was put together elsewhere, unless it repeats a cell or a group's number, or
// has an unknown cell.
pub fn Bench.of(tray: Tray, pack: Group) -> Bench? {
  claim (result is not none) == (uses_cells_once(tray, pack) and numbers_groups_once(pack))
  claim if result is some(bench) { identical(bench.tray, tray) and bench.pack == pack }

  serials = pack.serials()
  if not serials.all(serial => tray.has(serial)) { return none }
  if has_repeats(serials) or has_repeats(pack.numbers()) { return none }
  Bench { tray, pack }
}

fn has_repeats<T: Key + Copy>(items: [T]) -> Bool {
  claim result == any item in items { items.count_of(item) > 1 }

  var seen = Set<T>()
  for item in items {
    if not seen.add(item) { return true }
  }

  false
}

// The cells that are in the tray and not in the pack.
pub fn Bench.spares(self) -> List<Text> {
  claim every serial: Text {
    result.has(serial) == (@tray.has(serial) and uses_in(@pack.parts, :cell(serial)) == 0)
  }

  placed = Set.of(@pack.serials())
  @tray.keys().filter(serial => not placed.has(serial))
}

// Where a cell is, as the page writes it.
pub fn Bench.place_of(self, serial: Text) -> Text {
  @pack.position(@pack.find(:cell(serial)) else return "Spare")
}

// Takes new measurements. A cell that's still listed keeps its place, and the rest leave the pack.
pub fn Bench.set_tray(edit self, tray: Tray) {
  claim identical(@tray, tray)
  claim if tray.any((serial, _) => uses_in(old @pack.parts, :cell(serial)) > 0) {
    line(@pack) == line(old @pack).filter(mark => is_kept(mark, tray.keys()))
  } else {
    @pack == Group { ..old @pack, parts: [] }
  }

  claim every serial, _ in tray {
    uses_in(@pack.parts, :cell(serial)) == uses_in(old @pack.parts, :cell(serial))
  }

  var pack = @pack.with_only(tray.keys())
  prove if pack.serials().first() is some(serial) { uses_in(pack.parts, :cell(serial)) > 0 }

  // A tray that's all new would otherwise inherit a pack of empty groups.
  if pack.serials().is_empty() { pack.parts = [] }
  self = Bench { tray, pack }
}

// Has two cells change places. Either may be a spare.
pub fn Bench.swap(edit self, a: Text, b: Text) {
  claim identical(@tray, old @tray)
  claim if @tray.has(a) and @tray.has(b) {
    line(@pack) == line(old @pack).map(mark => after_swap(mark, a, b))
  } else {
    @pack == old @pack
  }

  claim if @tray.has(a) and @tray.has(b) {
    every serial: Text {
      uses_in(@pack.parts, :cell(serial))
        == uses_in(old @pack.parts, :cell(exchanged(serial, a, b)))
    }
  }

  if @tray.has(a) and @tray.has(b) { @pack = @pack.with_swap(a, b) }
}

// Adds a spare to the end of a group. Returns false if it isn't a spare, or there's no such group.
pub fn Bench.place(edit self, serial: Text, group: Int) -> ignorable Bool {
  if not @spares().has(serial) { return false }
  route = @pack.gap(group, none) else return false
  @pack.put_in(route, [:cell(serial)])
}

// Moves a part into a group, before one of its parts or else to its end. Returns false if there's
// no such place, as when a group would go inside itself.
pub fn Bench.move(edit self, id: Id, group: Int, before: Id?) -> ignorable Bool {
  claim has_same_cells(@pack, old @pack)
  claim result or identical(self, old self)

  var pack = @pack
  part = pack.take_out(pack.find(id) else return false) else return false
  route = pack.gap(group, before) else return false
  if not pack.put_in(route, [part]) { return false }
  @pack = pack
  true
}

// Takes a part out of the pack, so that its cells are spares again.
pub fn Bench.remove(edit self, id: Id) {
  route = @pack.find(id) else return
  _ = @pack.take_out(route)
}

pub fn Bench.rewire(edit self, group: Int) {
  claim has_same_cells(@pack, old @pack)

  route = @pack.find(:group(group)) else return
  @pack.rewire(route)
}

// Adds an empty group to the end of `parent`, wired the other way, and returns its number.
pub fn Bench.add_group(edit self, parent: Int) -> Int? {
  claim has_same_cells(@pack, old @pack)

  route = try @pack.gap(parent, none)
  group = try @group_for(route)
  if @pack.put_in(route, [:group(group)]) { group.number } else { none }
}

// Puts a new group around a part, wired the other way from its parent, and returns its number.
pub fn Bench.wrap(edit self, id: Id) -> Int? {
  claim has_same_cells(@pack, old @pack)

  var pack = @pack
  route = try pack.find(id)
  var group = try @group_for(route)
  number = group.number
  group.parts = [try pack.take_out(route)]
  if not pack.put_in(route, [:group(group)]) { return none }
  @pack = pack
  number
}

// Removes a group, and leaves its parts where it stood.
pub fn Bench.ungroup(edit self, number: Int) {
  claim has_same_cells(@pack, old @pack)

  var pack = @pack
  route = pack.find(:group(number)) else return
  some(:group(group)) = pack.take_out(route) else return
  if pack.put_in(route, group.parts) { @pack = pack }
}

// A new, empty group to go at `route`.
fn Bench.group_for(self, route: [Size]) -> Group? {
  claim if result is some(group) {
    group.parts.is_empty() and uses(:group(@pack), :group(group.number)) == 0
  }

  if route.is_empty() { return none }
  :group(parent) = try @pack.part_at(route[..route.size - 1]) else return none
  Group { number: try @pack.numbers().max() + 1, wiring: parent.wiring.opposite() }
}

pub data Stored { tray: Tray, outline: List<rows.Row> }

// What's saved may have been changed by hand, so it's checked again as it's loaded.
pub Bench is StandIn {
  fn stand_in(self) -> Stored { Stored { tray: @tray, outline: rows.flatten(@pack) } }

  fn from_stand_in(take stored: Stored) -> Bench? {
    Bench.of(stored.tray, try rows.rebuild(stored.outline))
  }
}
