// The workbench: a tray of measured cells, and the pack that's built from them. Other files can
// only change it through the functions here, so none of them can use a cell twice, or use one
// that's rejected.
import ./cell { Tray }
import ./layout { Group, Id, Part, exchanged, holds, is_at, uses, uses_in }
import ./marks {
  Mark, after_swap, ahead, behind, inserted, is_kept, line, marks, marks_in, next_mark, replaced,
}
import ./rows
import ./screening { Bounds, Reason, Screening, is_accepted }

pub type Bench {
  pub readonly tray: Tray,
  pub readonly screening: Screening,
  pub readonly pack: Group,
}
  // Each cell of the tray is in the pack at most once, and no other cell is in it at all.
  claim uses_cells_once(@tray, @pack)
  // Edits and the currents on show find a group by its number, so no two groups may share one.
  claim numbers_groups_once(@pack)
  // A rejected cell is never in the pack, and only the tray's own cells are rejected by hand.
  claim keeps_out_rejects(@tray, @screening, @pack)
  claim every serial in @screening.by_hand { @tray.has(serial) }

pub spec fn keeps_out_rejects(tray: Tray, screening: Screening, pack: Group) -> Bool {
  every serial: Text {
    uses_in(pack.parts, :cell(serial)) == 0 or is_accepted(tray, screening, serial)
  }
}

pub spec fn uses_cells_once(tray: Tray, pack: Group) -> Bool {
  every serial: Text {
    uses_in(pack.parts, :cell(serial)) <= if tray.has(serial) { 1 } else { 0 }
  }
}

pub spec fn numbers_groups_once(pack: Group) -> Bool {
  every number: Int { uses(:group(pack), :group(number)) <= 1 }
}

// Whether two packs are made of the very same cells.
pub spec fn has_same_cells(a: Group, b: Group) -> Bool {
  every serial: Text {
    uses_in(a.parts, :cell(serial)) == uses_in(b.parts, :cell(serial))
  }
}

// A bench whose cells are all still in the tray.
pub fn Bench.new(tray: Tray) -> Bench {
  Bench { tray, screening: Screening {}, pack: Group { number: 1, wiring: :series } }
}

// Accepts a pack that was put together elsewhere, unless it repeats a cell or a group's number, or
// has a rejected or unknown cell. Nor may an unknown cell be rejected by hand.
pub fn Bench.of(tray: Tray, pack: Group, screening: Screening = Screening {}) -> Bench? {
  claim (result is not none)
    == (uses_cells_once(tray, pack)
      and numbers_groups_once(pack)
      and keeps_out_rejects(tray, screening, pack)
      and every serial in screening.by_hand { tray.has(serial) })
  claim if result is some(bench) {
    identical(bench.tray, tray) and identical(bench.screening, screening) and bench.pack == pack
  }

  serials = pack.serials()
  if not serials.all(serial => screening.accepts(tray, serial)) { return none }
  if not screening.by_hand.all(serial => tray.has(serial)) { return none }
  if has_repeats(serials) or has_repeats(pack.numbers()) { return none }
  Bench { tray, screening, pack }
}

fn has_repeats<T: Key + Copy>(items: [T]) -> Bool {
  claim result == any item in items { items.count_of(item) > 1 }

  var seen = Set<T>()
  for item in items {
    if not seen.add(item) { return true }
  }

  false
}

// Whether a cell is in the tray, and isn't rejected.
pub fn Bench.accepts(self, serial: Text) -> Bool {
  claim result == is_accepted(@tray, @screening, serial)

  @screening.accepts(@tray, serial)
}

pub fn Bench.accepted(self) -> List<Text> { @screening.accepted(@tray) }

// Why one of the tray's cells is rejected, if it is.
pub fn Bench.reasons(self, serial: Text) -> List<Reason> {
  @screening.reasons(serial, @tray[serial])
}

pub fn Bench.rejects(self) -> List<Text> {
  claim every serial: Text { result.count_of(serial) <= 1 }
  claim every serial: Text {
    result.has(serial) == (@tray.has(serial) and not is_accepted(@tray, @screening, serial))
  }

  @tray.keys().filter(serial => not @accepts(serial))
}

// The cells that could be in the pack, and aren't.
pub fn Bench.spares(self) -> List<Text> {
  claim every serial: Text { result.count_of(serial) <= 1 }
  claim every serial: Text {
    result.has(serial)
      == (is_accepted(@tray, @screening, serial) and uses_in(@pack.parts, :cell(serial)) == 0)
  }

  placed = Set.of(@pack.serials())
  @tray.keys().filter(serial => @accepts(serial) and not placed.has(serial))
}

// The harm to rule out: a cell that goes missing, or that's in two of the outline's lists.
pub proof fn has_one_place(bench: Bench, serial: Text) {
  claim uses_in(bench.pack.parts, :cell(serial))
      + bench.spares().count_of(serial)
      + bench.rejects().count_of(serial)
    == if bench.tray.has(serial) { 1 } else { 0 }
}

// Where a cell is, as the page writes it.
pub fn Bench.place_of(self, serial: Text) -> Text {
  claim if uses_in(@pack.parts, :cell(serial)) == 0 {
    result == if is_accepted(@tray, @screening, serial) { "Spare" } else { "Rejected" }
  } else {
    is_at(@pack, serial, result)
  }

  if not @accepts(serial) { return "Rejected" }
  @pack.position(@pack.find(:cell(serial)) else return "Spare")
}

// Takes new measurements. A cell that's still listed keeps its place, unless it's rejected now, and
// the rest leave the pack.
pub fn Bench.set_tray(edit self, tray: Tray) {
  claim identical(@tray, tray) and @screening.bounds == old @screening.bounds
  claim every serial: Text {
    @screening.by_hand.has(serial) == ((old @screening).by_hand.has(serial) and tray.has(serial))
  }

  claim if tray.any((serial, _) => uses_in(old @pack.parts, :cell(serial)) > 0) {
    line(@pack) == line(old @pack).filter(mark => is_kept(mark, @accepted()))
  } else {
    @pack == Group { ..old @pack, parts: [] }
  }

  claim every serial, _ in tray {
    uses_in(@pack.parts, :cell(serial))
      == if @accepts(serial) { uses_in(old @pack.parts, :cell(serial)) } else { 0 }
  }

  screening = Screening {
    ..@screening,
    by_hand: @screening.by_hand.filter(serial => tray.has(serial)),
  }

  var pack = @pack.with_only(screening.accepted(tray))

  // A tray that's all new would otherwise inherit a pack of empty groups.
  if not @pack.serials().any(serial => tray.has(serial)) { pack.parts = [] }
  self = Bench { tray, screening, pack }
}

// Puts new cells at the end of the tray. Unlike `set_tray`, it keeps the groups of a pack that has
// no cells.
pub fn Bench.add_cells(edit self, batch: Tray) {
  require batch.all((serial, _) => not @tray.has(serial))
  claim identical(@pack, old @pack) and identical(@screening, old @screening)
  claim @tray.keys() == old @tray.keys() + batch.keys()
  claim every serial, cell in batch {
    @tray.get(serial) == cell
      and @spares().has(serial) == @screening.bounds.reasons(cell).is_empty()
  }

  // The harm to rule out: a cell that takes another's measurements, or is no longer a reject.
  claim every serial, cell in old @tray {
    @tray.get(serial) == cell and @accepts(serial) == (old self).accepts(serial)
  }

  var tray = @tray
  for index, serial in batch.keys() {
    invariant tray.keys() == @tray.keys() + batch.keys()[..index]
    invariant every other: Text {
      tray.get(other)
        == if batch.keys()[..index].has(other) { batch.get(other) } else { @tray.get(other) }
    }

    tray[serial] = batch[serial]
  }

  @tray = tray
}

// Whether `after` is `before` with its rejects taken out, and every group and other cell in place.
pub spec fn only_loses_rejects(before: Bench, after: Bench) -> Bool {
  identical(after.tray, before.tray)
    and line(after.pack) == line(before.pack).filter(mark => is_kept(mark, after.accepted()))
}

pub fn Bench.set_bounds(edit self, bounds: Bounds) {
  claim identical(@screening, Screening { ..old @screening, bounds })
  claim only_loses_rejects(old self, self)

  @screen(Screening { ..@screening, bounds })
}

// Rejects any of the tray's cells by hand, or takes that back.
pub fn Bench.set_rejected(edit self, serials: [Text], is_rejected: Bool) {
  claim @screening.bounds == old @screening.bounds
  claim every serial: Text {
    @screening.by_hand.has(serial)
      == if serials.has(serial) {
        is_rejected and @tray.has(serial)
      } else {
        (old @screening).by_hand.has(serial)
      }
  }

  claim only_loses_rejects(old self, self)

  listed = Set.of(serials).filter(serial => @tray.has(serial))
  by_hand = if is_rejected {
    @screening.by_hand.union(listed)
  } else {
    @screening.by_hand.difference(listed)
  }

  @screen(Screening { ..@screening, by_hand })
}

fn Bench.screen(edit self, screening: Screening) {
  proved require every serial in screening.by_hand { @tray.has(serial) }

  self = Bench { tray: @tray, screening, pack: @pack.with_only(screening.accepted(@tray)) }
}

// Has two cells change places. Either may be a spare, but neither a reject.
pub fn Bench.swap(edit self, a: Text, b: Text) {
  claim identical(@tray, old @tray) and identical(@screening, old @screening)
  claim if @accepts(a) and @accepts(b) {
    line(@pack) == line(old @pack).map(mark => after_swap(mark, a, b))
  } else {
    @pack == old @pack
  }

  claim if @accepts(a) and @accepts(b) {
    every serial: Text {
      uses_in(@pack.parts, :cell(serial))
        == uses_in(old @pack.parts, :cell(exchanged(serial, a, b)))
    }
  }

  if @accepts(a) and @accepts(b) { @pack = @pack.with_swap(a, b) }
}

// Adds a spare to the end of a group. Returns false if it isn't a spare, or there's no such group.
pub fn Bench.place(edit self, serial: Text, group: Int) -> ignorable Bool {
  spec is_spare = (old self).accepts(serial) and uses_in(old @pack.parts, :cell(serial)) == 0
  claim identical(@tray, old @tray) and identical(@screening, old @screening)
  claim result == (is_spare and (old @pack).group(group) is not none)
  claim if result {
    line(@pack) == inserted(line(old @pack), :cell(serial), :end(:group(group)))
  } else {
    @pack == old @pack
  }

  if not @spares().has(serial) { return false }
  route = @pack.gap(group, none) else return false
  proof marks.inserts_at_gap(@pack, route, :cell(serial))
  @pack.put_in(route, [:cell(serial)])
}

// Moves a part into a group, before one of its parts or else to its end. Returns false if there's
// no such place, as when a group would go inside itself.
pub fn Bench.move(edit self, id: Id, group: Int, before: Id?) -> ignorable Bool {
  claim has_same_cells(@pack, old @pack)
  claim result or identical(self, old self)
  claim identical(@tray, old @tray) and identical(@screening, old @screening)
  claim result == ((old @pack).part(id) is some(part) and can_go(old @pack, part, group, before))
  claim if result and (old @pack).part(id) is some(part) {
    line(@pack)
      == inserted(replaced(line(old @pack), marks(part), []), part, next_mark(group, before))
  }

  var pack = @pack
  from = pack.find(id) else return false
  part = pack.take_out(from) else return false
  proof marks.replaces_at_gap(@pack, pack, from, part, [])
  proof {
    if before is some(next) {
      layout.only_holds_what_is_there(part, group, next)
      prove uses(part, part.id()) >= 1 and uses(:group(@pack), part.id()) <= 1
    }
  }

  prove can_go(@pack, part, group, before)
    == (uses(:group(pack), :group(group)) > 0
      and if before is some(next) { holds(:group(pack), group, next) > 0 })
  route = pack.gap(group, before) else return false
  proof marks.inserts_at_gap(pack, route, part)
  if not pack.put_in(route, [part]) { return false }
  @pack = pack
  true
}

// The group has to be in the pack and outside `part`, and `before` has to be another of its parts.
pub spec fn can_go(pack: Group, part: Part, group: Int, before: Id?) -> Bool {
  uses(:group(pack), :group(group)) > 0
    and uses(part, :group(group)) == 0
    and if before is some(next) { next != part.id() and holds(:group(pack), group, next) > 0 }
}

// Takes a part out of the pack, so that its cells are spares again.
pub fn Bench.remove(edit self, id: Id) {
  claim identical(@tray, old @tray) and identical(@screening, old @screening)
  claim if (old @pack).part(id) is some(part) and id != :group(@pack.number) {
    line(@pack) == replaced(line(old @pack), marks(part), []) and every other: Id {
      uses_in(@pack.parts, other) == uses_in(old @pack.parts, other) - uses(part, other)
    }
  } else {
    @pack == old @pack
  }

  route = @pack.find(id) else return
  spec before = @pack
  taken = @pack.take_out(route)
  if taken is some(part) {
    proof marks.replaces_at_gap(before, @pack, route, part, [])
  }
}

pub fn Bench.rewire(edit self, group: Int) {
  claim identical(@tray, old @tray) and identical(@screening, old @screening)
  claim if (old @pack).group(group) is some(found) {
    line(@pack) == replaced(
      line(old @pack),
      [:wired(group, found.wiring)],
      [:wired(group, found.wiring.opposite())],
    )
  } else {
    @pack == old @pack
  }

  claim has_same_cells(@pack, old @pack)

  route = @pack.find(:group(group)) else return
  spec before = @pack
  @pack.rewire(route)
  proof {
    if before.part_at(route) is some(:group(found)) {
      marks.replaces_in_place(
        before,
        ahead(before, route) + [Mark.start(:group(group))],
        [:wired(group, found.wiring)],
        behind(before, route)[2..],
        [:wired(group, found.wiring.opposite())],
      )
    }
  }
}

// Adds an empty group to the end of `parent`, wired the other way, and returns its number.
pub fn Bench.add_group(edit self, parent: Int) -> Int? {
  claim identical(@tray, old @tray) and identical(@screening, old @screening)
  claim if (old @pack).group(parent) is some(outer) {
    result is some(number)
      and line(@pack) == inserted(
        line(old @pack),
        :group(Group { number, wiring: outer.wiring.opposite() }),
        :end(:group(parent)),
      )
  } else {
    result is none and @pack == old @pack
  }

  claim has_same_cells(@pack, old @pack)

  route = try @pack.gap(parent, none)
  group = @group_inside(try @pack.group(parent))
  proof marks.inserts_at_gap(@pack, route, :group(group))
  if @pack.put_in(route, [:group(group)]) { group.number } else { none }
}

// Puts a new group around a part, wired the other way from its parent, and returns its number.
pub fn Bench.wrap(edit self, id: Id) -> Int? {
  claim identical(@tray, old @tray) and identical(@screening, old @screening)
  claim if (old @pack).part(id) is some(part) and (old @pack).parent(id) is some(outer) {
    result is some(number)
      and line(@pack) == replaced(
        line(old @pack),
        marks(part),
        marks(:group(Group { number, wiring: outer.wiring.opposite(), parts: [part] })),
      )
  } else {
    result is none and @pack == old @pack
  }

  claim has_same_cells(@pack, old @pack)

  var pack = @pack
  route = try pack.find(id)
  var group = @group_inside(try pack.parent(id))
  number = group.number
  group.parts = [try pack.take_out(route)]
  proof marks.replaces_at_gap(@pack, pack, route, group.parts[0], marks(:group(group)))
  if not pack.put_in(route, [:group(group)]) { return none }
  @pack = pack
  number
}

// Removes a group, and leaves its parts where it stood.
pub fn Bench.ungroup(edit self, number: Int) {
  claim identical(@tray, old @tray) and identical(@screening, old @screening)
  claim if (old @pack).group(number) is some(group) and number != @pack.number {
    line(@pack) == replaced(line(old @pack), line(group), marks_in(group.parts))
  } else {
    @pack == old @pack
  }

  claim has_same_cells(@pack, old @pack)

  var pack = @pack
  route = pack.find(:group(number)) else return
  some(:group(group)) = pack.take_out(route) else return
  proof marks.replaces_at_gap(@pack, pack, route, :group(group), marks_in(group.parts))
  if pack.put_in(route, group.parts) { @pack = pack }
}

// A new, empty group to go inside `parent`.
fn Bench.group_inside(self, parent: Group) -> Group {
  claim result.parts.is_empty() and result.wiring != parent.wiring
  claim uses(:group(@pack), :group(result.number)) == 0

  // A file may have any numbers, so there may be none above its highest.
  taken = Set.of(@pack.numbers())
  var number = 1
  while taken.has(number) { number += 1 }
  Group { number, wiring: parent.wiring.opposite() }
}

pub data Stored { tray: Tray, outline: List<rows.Row>, screening: Screening = Screening {} }

// What's saved may have been changed by hand, so it's checked again as it's loaded.
pub Bench is StandIn {
  fn stand_in(self) -> Stored {
    Stored { tray: @tray, outline: rows.flatten(@pack), screening: @screening }
  }

  fn from_stand_in(take stored: Stored) -> Bench? {
    Bench.of(stored.tray, try rows.rebuild(stored.outline), screening: stored.screening)
  }
}
