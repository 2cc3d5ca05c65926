// The pack's outline: groups inside groups, with serial numbers at the ends. Each change here says
// what it does to the pack's line (marks.stet), and to the number of times that a part is used.
import ./marks {
  Mark, after_swap, ahead, behind, is_gap, is_kept, line, marks, marks_in, next_mark,
}

part proofs/layout

pub type Wiring = series | parallel

pub type Part = cell(Text) | group(Group)

// A group's `number` tells it from the others, and stays the same when it's moved.
pub data Group { number: Int, wiring: Wiring, parts: List<Part> = [] }

// Names a part, wherever it is.
pub type Id = cell(Text) | group(Int)

// The way down to a part, with its index in each group. An empty route leads to the group itself.
pub type Route = List<Size>

// How many times the cell or the group with this id is in `part`, counting `part` itself.
pub spec fn uses(part: Part, id: Id) -> Int {
  claim result >= 0

  match part {
    :cell(serial) => if id == :cell(serial) { 1 } else { 0 }
    :group(group) =>
      (if id == :group(group.number) { 1 } else { 0 }) + group.parts.sum(inner => uses(inner, id))
  }
}

pub spec fn uses_in(parts: [Part], id: Id) -> Int { parts.sum(part => uses(part, id)) }

// How many times, anywhere in `part`, the group with this number has `id` as one of its own parts.
pub spec fn holds(part: Part, number: Int, id: Id) -> Int {
  claim result >= 0

  :group(group) = part else return 0
  spec own = if group.number == number { group.parts.count(inner => inner.id() == id) } else { 0 }
  own + group.parts.sum(inner => holds(inner, number, id))
}

pub spec fn has_same_groups(a: Group, b: Group) -> Bool {
  every number: Int {
    uses(:group(a), :group(number)) == uses(:group(b), :group(number))
  }
}

pub fn Wiring.opposite(self) -> Wiring {
  claim result != self

  match self {
    :series => :parallel
    :parallel => :series
  }
}

pub fn Part.id(self) -> Id {
  match self {
    :cell(serial) => :cell(serial)
    :group(group) => :group(group.number)
  }
}

// The outline's order, which every list with an item for each cell follows.
pub spec fn in_order(part: Part) -> List<Text> {
  match part {
    :cell(serial) => [serial]
    :group(group) => group.parts.flat_map(inner => in_order(inner))
  }
}

// The serial numbers in this group at any depth, in the outline's order.
pub fn Group.serials(self) -> List<Text> {
  claim result == in_order(:group(self))
  claim every serial: Text { result.count_of(serial) == uses_in(@parts, :cell(serial)) }

  var found = List<Text>()
  for part in @parts {
    match part {
      :cell(serial) => found.push(serial)
      :group(group) => found.append(group.serials())
    }
  }

  found
}

// The numbers of this group and of all those inside it.
pub fn Group.numbers(self) -> List<Int> {
  claim every number: Int {
    result.count_of(number) == uses(:group(self), :group(number))
  }

  var found: List<Int> = [@number]
  for index, part in @parts {
    invariant every number: Int {
      found.count_of(number)
        == [@number].count_of(number) + uses_in(@parts[..index], :group(number))
    }

    if part is :group(group) { found.append(group.numbers()) }
  }

  found
}

pub fn Group.find(self, id: Id) -> Route? {
  claim (result is none) == (uses(:group(self), id) == 0)
  claim (result == some([])) == (id == :group(@number))
  claim if result is some(route) { @part_at(route) is some(part) and part.id() == id }

  if id == :group(@number) { return [] }
  for index, part in @parts {
    if part.id() == id { return [index] }
    if part is :group(group) and group.find(id) is some(rest) { return [index] + rest }
  }

  none
}

pub fn Group.part_at(self, route: [Size]) -> Part? {
  [index, ..] = route else return :group(self)
  match try @parts.get(index) {
    :group(group) => group.part_at(route[1..])
    :cell(serial) => if route.size == 1 { :cell(serial) } else { none }
  }
}

// Whether `part` is somewhere in this group, with all that's inside it.
pub spec fn Group.has(self, part: Part) -> Bool {
  any route: Route { @part_at(route) == some(part) }
}

pub fn Group.part(self, id: Id) -> Part? {
  claim (result is none) == (uses(:group(self), id) == 0)
  claim if result is some(part) { part.id() == id and @has(part) }

  @part_at(try @find(id))
}

pub fn Group.group(self, number: Int) -> Group? {
  claim (result is none) == (uses(:group(self), :group(number)) == 0)
  claim if result is some(group) { group.number == number and @has(:group(group)) }

  :group(group) = try @part(:group(number)) else return none
  group
}

// The group that has this part as one of its own.
pub fn Group.parent(self, id: Id) -> Group? {
  claim (result is none) == (id == :group(@number) or uses(:group(self), id) == 0)
  claim if result is some(group) {
    group.parts.any(part => part.id() == id) and @has(:group(group))
  }

  route = try @find(id)
  if route.is_empty() { return none }
  proof has_parent(self, route)
  :group(group) = try @part_at(route[..route.size - 1]) else return none
  group
}

// The route for a part that's to go into a group, before one of its parts or else at its end.
pub fn Group.gap(self, number: Int, before: Id?) -> Route? {
  claim if uses(:group(self), :group(number)) <= 1 {
    (result is not none)
      == (uses(:group(self), :group(number)) == 1
        and if before is some(next) { holds(:group(self), number, next) > 0 })
  }

  claim if result is some(route) {
    is_gap(self, route) and behind(self, route).first() == some(next_mark(number, before))
  }

  route = try @find(:group(number))
  group = try @group(number)
  prove every index in 0..=group.parts.size {
    is_gap(self, route + [Size(index)])
      and behind(self, route + [Size(index)]).first()
        == some(next_mark(number, group.parts.get(index).map(part => part.id())))
  } by {
    marks.gap_inside(self, route, group, index)
  }

  next = before else return route + [group.parts.size]
  proof holds_own_parts(self, route, group, next)
  route + [try group.parts.find_where(part => part.id() == next)]
}

// Takes out the part at the end of `route`, if there is one.
pub fn Group.take_out(edit self, route: [Size]) -> Part? {
  claim result == if route.is_empty() { none } else { (old self).part_at(route) }
  claim if result is some(part) {
    is_gap(self, route) and line(old self) == ahead(self, route) + marks(part) + behind(self, route)
  } else {
    self == old self
  }

  claim if result is some(part) {
    every number: Int {
      every id: Id {
        id == part.id()
          or holds(:group(self), number, id) + holds(part, number, id)
            == holds(:group(old self), number, id)
      }
    }
  }

  claim @number == old @number
  claim every id: Id {
    spec taken = if result is some(part) { uses(part, id) } else { 0 }
    uses_in(@parts, id) + taken == uses_in(old @parts, id)
  }

  [index, ..] = route else return none
  if index >= @parts.size { return none }
  proof marks.parted_at_part(@parts, index)
  if route.size == 1 { return @parts.remove(index) }
  :group(group) = edit @parts[index] else return none
  group.take_out(route[1..])
}

// Puts `parts` in, so that `route` leads to the first of them. Returns false if there's no such
// place.
pub fn Group.put_in(edit self, route: [Size], parts: [Part]) -> Bool {
  claim result == is_gap(old self, route)
  claim if result {
    line(self) == ahead(old self, route) + marks_in(parts) + behind(old self, route)
  } else {
    self == old self
  }

  claim @number == old @number
  claim every id: Id {
    spec added = if result { uses_in(parts, id) } else { 0 }
    uses_in(@parts, id) == uses_in(old @parts, id) + added
  }

  [index, ..] = route else return false
  if index > @parts.size { return false }
  if route.size == 1 {
    @parts = @parts[..index] + parts + @parts[index..]
    return true
  }

  if index == @parts.size { return false }
  :group(group) = edit @parts[index] else return false
  group.put_in(route[1..], parts)
}

// Turns the group at the end of `route` from series to parallel, or back.
pub fn Group.rewire(edit self, route: [Size]) {
  claim if (old self).part_at(route) is some(:group(group)) {
    spec (start, rest) = (Mark.start(:group(group.number)), behind(old self, route)[2..])
    line(old self) == ahead(old self, route) + [start, :wired(group.number, group.wiring)] + rest
      and line(self)
        == ahead(old self, route) + [start, :wired(group.number, group.wiring.opposite())] + rest
  }

  claim @number == old @number
  claim every id: Id { uses_in(@parts, id) == uses_in(old @parts, id) }

  [index, ..] = route else {
    @wiring = @wiring.opposite()
    return
  }

  if index >= @parts.size { return }

  // The line is cut around this part, before and after, since the parts beside it don't change.
  spec before = @parts
  proof marks.parted_at_part(@parts, index)
  :group(group) = edit @parts[index] else return
  group.rewire(route[1..])
  proof marks.parted_at_part(@parts, index)
  prove @parts[..index] == before[..index] and @parts[index + 1..] == before[index + 1..]
}

// The cell that stands where `serial` stood, once `a` and `b` have changed places.
pub fn exchanged(serial: Text, a: Text, b: Text) -> Text {
  if serial == a { b } else if serial == b { a } else { serial }
}

pub fn Group.with_swap(self, a: Text, b: Text) -> Group {
  claim every serial: Text {
    uses_in(result.parts, :cell(serial)) == uses_in(@parts, :cell(exchanged(serial, a, b)))
  }

  claim has_same_groups(result, self)
  claim line(result) == line(self).map(mark => after_swap(mark, a, b))

  var parts = List<Part>()
  for index, part in @parts {
    invariant every number: Int {
      uses_in(parts, :group(number)) == uses_in(@parts[..index], :group(number))
    }

    invariant every serial: Text {
      uses_in(parts, :cell(serial)) == uses_in(@parts[..index], :cell(exchanged(serial, a, b)))
    }

    invariant marks_in(parts) == marks_in(@parts[..index]).map(mark => after_swap(mark, a, b))

    match part {
      :cell(serial) => parts.push(:cell(exchanged(serial, a, b)))
      :group(group) => parts.push(:group(group.with_swap(a, b)))
    }
  }

  Group { number: @number, wiring: @wiring, parts }
}

// The same groups, with only the cells that are among `kept`.
pub fn Group.with_only(self, kept: [Text]) -> Group {
  claim every serial: Text {
    uses_in(result.parts, :cell(serial))
      == if kept.has(serial) { uses_in(@parts, :cell(serial)) } else { 0 }
  }

  claim has_same_groups(result, self)
  claim result.number == @number and result.wiring == @wiring
  claim line(result) == line(self).filter(mark => is_kept(mark, kept))

  var parts = List<Part>()
  for index, part in @parts {
    invariant every number: Int {
      uses_in(parts, :group(number)) == uses_in(@parts[..index], :group(number))
    }

    invariant every serial: Text {
      uses_in(parts, :cell(serial))
        == if kept.has(serial) { uses_in(@parts[..index], :cell(serial)) } else { 0 }
    }

    invariant marks_in(parts) == marks_in(@parts[..index]).filter(mark => is_kept(mark, kept))

    match part {
      :cell(serial) => if kept.has(serial) { parts.push(part) }
      :group(group) => parts.push(:group(group.with_only(kept)))
    }
  }

  Group { number: @number, wiring: @wiring, parts }
}

// A part's position as it's printed. "S2-P3" is the third branch in parallel, inside the second
// part in series.
pub fn Group.position(self, route: [Size]) -> Text {
  claim result == spelled(self, route)

  [index, ..] = route else return ""
  step = "{if @wiring == :series { "S" } else { "P" }}{index + 1}"
  if route.size > 1 and @parts[index] is :group(group) {
    return "{step}-{group.position(route[1..])}"
  }

  step
}

// Each step of a position is its group's letter and a count from 1, in full.
pub spec fn spelled(group: Group, route: [Size]) -> [u8] {
  [index, ..] = route else return []
  if route.size > 1 and group.parts.get(index) is some(:group(inner)) {
    return spelled_step(group.wiring, index) + ['-'] + spelled(inner, route[1..])
  }

  spelled_step(group.wiring, index)
}

// Whether `position` is that of the place where this cell is.
pub spec fn is_at(pack: Group, serial: Text, position: Text) -> Bool {
  any route: Route {
    pack.part_at(route) == some(:cell(serial)) and position == spelled(pack, route)
  }
}

spec fn spelled_step(wiring: Wiring, index: Size) -> [u8] {
  claim not result.has('-')

  [if wiring == :series { 'S' } else { 'P' }] + signed_decimal(index + 1)
}

// The harm to rule out: two parts, whether cells or groups, that are printed with one position.
pub proof fn positions_differ(group: Group, a: [Size], b: [Size]) {
  require group.part_at(a) is not none, group.part_at(b) is not none, a != b

  claim spelled(group, a) != spelled(group, b)

  if a.size > 0 and b.size > 0 {
    // No step has a dash in it, so positions that are the same begin with the same step.
    prove (spelled_step(group.wiring, a[0]) == spelled_step(group.wiring, b[0])) == (a[0] == b[0])
    if a[0] == b[0] and group.parts[a[0]] is :group(inner) {
      positions_differ(inner, a[1..], b[1..])
    }
  }
}
