// Shows that an edit at the end of a route is one at the right marks of the line.
part of marks

pub proof fn parted_at_gap(group: Group, route: [Size]) {
  require is_gap(group, route)

  claim line(group) == ahead(group, route) + behind(group, route)

  spec index = route[0]
  if route.size > 1 and group.parts[index] is :group(inner) { parted_at_gap(inner, route[1..]) }
}

pub proof fn parted_at_part(parts: [Part], index: Int) {
  require 0 <= index < parts.size

  claim marks_in(parts)
    == marks_in(parts[..index]) + marks(parts[index]) + marks_in(parts[index + 1..])
}

spec fn Mark.id(self) -> Id {
  match self {
    :start(id) | :end(id) => id
    :wired(number, _) => :group(number)
  }
}

proof fn marked_as_often_as_used(part: Part, mark: Mark) {
  claim marks(part).count_of(mark) <= uses(part, mark.id())

  if part is :group(group) {
    prove every inner in group.parts { marks(inner).count_of(mark) <= uses(inner, mark.id()) } by {
      marked_as_often_as_used(inner, mark)
    }

    prove every count in 0..=group.parts.size {
      marks_in(group.parts[..count]).count_of(mark) <= uses_in(group.parts[..count], mark.id())
    }
  }
}

// No mark is in a bench's pack twice, so a run of them can only be in one place.
pub proof fn replaces_in_place(
  pack: Group,
  before: [Mark],
  run: [Mark],
  after: [Mark],
  fresh: [Mark],
) {
  require every id: Id { uses(:group(pack), id) <= 1 }
  require line(pack) == before + run + after, run.size > 0

  claim replaced(line(pack), run, fresh) == before + fresh + after

  marked_as_often_as_used(:group(pack), run[0])
  prove not before.has(run[0])
}

// A gap in an inner group is one in the pack too, and has the same mark just behind it.
pub proof fn gap_inside(pack: Group, route: [Size], group: Group, index: Size) {
  require pack.part_at(route) == some(:group(group)), index <= group.parts.size

  claim is_gap(pack, route + [index])
  claim behind(pack, route + [index]).first()
    == some(next_mark(group.number, group.parts.get(index).map(part => part.id())))

  if route.size > 0 and pack.parts[route[0]] is :group(inner) {
    gap_inside(inner, route[1..], group, index)
  }
}

pub proof fn inserts_at_gap(pack: Group, route: [Size], part: Part) {
  require every id: Id { uses(:group(pack), id) <= 1 }
  require is_gap(pack, route)

  claim if behind(pack, route).first() is some(next) {
    inserted(line(pack), part, next) == ahead(pack, route) + marks_in([part]) + behind(pack, route)
  }

  parted_at_gap(pack, route)
  if behind(pack, route).first() is some(next) {
    replaces_in_place(
      pack,
      ahead(pack, route),
      [next],
      behind(pack, route)[1..],
      marks(part) + [next],
    )
  }
}

// `rest` is the pack once `part` has been taken out of it.
pub proof fn replaces_at_gap(pack: Group, rest: Group, route: [Size], part: Part, fresh: [Mark]) {
  require every id: Id { uses(:group(pack), id) <= 1 }
  require is_gap(rest, route), line(pack) == ahead(rest, route) + marks(part) + behind(rest, route)

  claim replaced(line(pack), marks(part), fresh) == ahead(rest, route) + fresh + behind(rest, route)
  claim replaced(line(pack), marks(part), []) == line(rest)

  parted_at_gap(rest, route)
  replaces_in_place(pack, ahead(rest, route), marks(part), behind(rest, route), fresh)
  replaces_in_place(pack, ahead(rest, route), marks(part), behind(rest, route), [])
}
