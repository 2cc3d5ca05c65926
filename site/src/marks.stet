// A pack written out in a line, like "([AB]C)", so that a claim can say all that an edit does. The
// line has every part, its place and each group's wiring. Only proofs use it.
import ./layout { Group, Id, Part, Wiring, uses, uses_in }

pub type Mark = start(Id) | wired(Int, Wiring) | end(Id)

pub spec fn marks(part: Part) -> List<Mark> {
  match part {
    :cell(serial) => [Mark.start(:cell(serial)), Mark.end(:cell(serial))]
    :group(group) => [Mark.start(:group(group.number)), Mark.wired(group.number, group.wiring)]
      + group.parts.flat_map(inner => marks(inner))
      + [Mark.end(:group(group.number))]
  }
}

pub spec fn marks_in(parts: [Part]) -> List<Mark> { parts.flat_map(part => marks(part)) }

pub spec fn line(group: Group) -> List<Mark> { marks(:group(group)) }

// What stands in a mark's place once the cells `a` and `b` have been swapped.
pub spec fn after_swap(mark: Mark, a: Text, b: Text) -> Mark {
  match mark {
    :start(:cell(serial)) if serial == a => :start(:cell(b))
    :start(:cell(serial)) if serial == b => :start(:cell(a))
    :end(:cell(serial)) if serial == a => :end(:cell(b))
    :end(:cell(serial)) if serial == b => :end(:cell(a))
    else => mark
  }
}

// Whether a mark is a group's, or that of a cell among `kept`.
pub spec fn is_kept(mark: Mark, kept: [Text]) -> Bool {
  match mark {
    :start(:cell(serial)) | :end(:cell(serial)) => kept.has(serial)
    else => true
  }
}

// `all` with `fresh` in place of `run`, and nothing else changed.
pub spec fn replaced(all: [Mark], run: [Mark], fresh: [Mark]) -> [Mark] {
  opaque
  first = run.first() else return all
  at = all.find(first) else return all
  if at + run.size > all.size or all[at..at + run.size] != run { return all }
  all[..at] + fresh + all[at + run.size..]
}

// `all` with `part` put in just before the mark `next`.
pub spec fn inserted(all: [Mark], part: Part, next: Mark) -> [Mark] {
  replaced(all, [next], marks(part) + [next])
}

// The mark that follows what's put into a group, before one of its parts or else at its end.
pub spec fn next_mark(group: Int, before: Id?) -> Mark {
  if before is some(id) { :start(id) } else { :end(:group(group)) }
}

// Whether `route` leads to a place where a part could be put in.
pub spec fn is_gap(group: Group, route: [Size]) -> Bool {
  [index, ..] = route else return false
  if route.size == 1 { return index <= group.parts.size }
  group.parts.get(index) is some(:group(inner)) and is_gap(inner, route[1..])
}

// The marks that come before the gap at `route`.
pub spec fn ahead(group: Group, route: [Size]) -> [Mark] {
  [index, ..] = route else return []
  if index > group.parts.size { return [] }
  spec own = [Mark.start(:group(group.number)), Mark.wired(group.number, group.wiring)]
    + marks_in(group.parts[..index])
  if route.size > 1 and group.parts.get(index) is some(:group(inner)) {
    own + ahead(inner, route[1..])
  } else {
    own
  }
}

// The marks that come after it.
pub spec fn behind(group: Group, route: [Size]) -> [Mark] {
  [index, ..] = route else return line(group)
  if index > group.parts.size { return [] }
  if route.size > 1 and group.parts.get(index) is some(:group(inner)) {
    behind(inner, route[1..])
      + marks_in(group.parts[index + 1..])
      + [Mark.end(:group(group.number))]
  } else {
    marks_in(group.parts[index..]) + [Mark.end(:group(group.number))]
  }
}

pub proof fn parted_at_gap(group: Group, route: [Size]) {
  require is_gap(group, route)

  claim line(group) == ahead(group, route) + behind(group, route)

  spec index = route[0]
  if route.size > 1 and group.parts[index] is :group(inner) { parted_at_gap(inner, route[1..]) }
}

pub proof fn parted_at_part(parts: [Part], index: Int) {
  require 0 <= index < parts.size

  claim marks_in(parts)
    == marks_in(parts[..index]) + marks(parts[index]) + marks_in(parts[index + 1..])
}

spec fn Mark.id(self) -> Id {
  match self {
    :start(id) | :end(id) => id
    :wired(number, _) => :group(number)
  }
}

proof fn marked_as_often_as_used(part: Part, mark: Mark) {
  claim marks(part).count_of(mark) <= uses(part, mark.id())

  if part is :group(group) {
    prove every inner in group.parts { marks(inner).count_of(mark) <= uses(inner, mark.id()) } by {
      marked_as_often_as_used(inner, mark)
    }

    prove every count in 0..=group.parts.size {
      marks_in(group.parts[..count]).count_of(mark) <= uses_in(group.parts[..count], mark.id())
    }
  }
}

// No mark is in a bench's pack twice, so a run of them can only be in one place.
pub proof fn replaces_in_place(
  pack: Group,
  before: [Mark],
  run: [Mark],
  after: [Mark],
  fresh: [Mark],
) {
  require every id: Id { uses(:group(pack), id) <= 1 }
  require line(pack) == before + run + after, run.size > 0

  claim replaced(line(pack), run, fresh) == before + fresh + after

  marked_as_often_as_used(:group(pack), run[0])
  prove not before.has(run[0])
}

// A gap in an inner group is one in the pack too, and has the same mark just behind it.
pub proof fn gap_inside(pack: Group, route: [Size], group: Group, index: Size) {
  require pack.part_at(route) == some(:group(group)), index <= group.parts.size

  claim is_gap(pack, route + [index])
  claim behind(pack, route + [index]).first()
    == some(next_mark(group.number, group.parts.get(index).map(part => part.id())))

  if route.size > 0 and pack.parts[route[0]] is :group(inner) {
    gap_inside(inner, route[1..], group, index)
  }
}

pub proof fn inserts_at_gap(pack: Group, route: [Size], part: Part) {
  require every id: Id { uses(:group(pack), id) <= 1 }
  require is_gap(pack, route)

  claim if behind(pack, route).first() is some(next) {
    inserted(line(pack), part, next) == ahead(pack, route) + marks_in([part]) + behind(pack, route)
  }

  parted_at_gap(pack, route)
  if behind(pack, route).first() is some(next) {
    replaces_in_place(
      pack,
      ahead(pack, route),
      [next],
      behind(pack, route)[1..],
      marks(part) + [next],
    )
  }
}

// `rest` is the pack once `part` has been taken out of it.
pub proof fn replaces_at_gap(pack: Group, rest: Group, route: [Size], part: Part, fresh: [Mark]) {
  require every id: Id { uses(:group(pack), id) <= 1 }
  require is_gap(rest, route), line(pack) == ahead(rest, route) + marks(part) + behind(rest, route)

  claim replaced(line(pack), marks(part), fresh) == ahead(rest, route) + fresh + behind(rest, route)
  claim replaced(line(pack), marks(part), []) == line(rest)

  parted_at_gap(rest, route)
  replaces_in_place(pack, ahead(rest, route), marks(part), behind(rest, route), fresh)
  replaces_in_place(pack, ahead(rest, route), marks(part), behind(rest, route), [])
}
