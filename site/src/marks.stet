// A pack written out in a line, like "([AB]C)", so that a claim can say all that an edit does. The
// line has every part, its place and each group's wiring. Only proofs use it.
import ./layout { Group, Id, Part, Wiring, uses, uses_in }

part proofs/marks

pub type Mark = start(Id) | wired(Int, Wiring) | end(Id)

pub spec fn marks(part: Part) -> List<Mark> {
  match part {
    :cell(serial) => [Mark.start(:cell(serial)), Mark.end(:cell(serial))]
    :group(group) => [Mark.start(:group(group.number)), Mark.wired(group.number, group.wiring)]
      + group.parts.flat_map(inner => marks(inner))
      + [Mark.end(:group(group.number))]
  }
}

pub spec fn marks_in(parts: [Part]) -> List<Mark> { parts.flat_map(part => marks(part)) }

pub spec fn line(group: Group) -> List<Mark> { marks(:group(group)) }

// What stands in a mark's place once the cells `a` and `b` have been swapped.
pub spec fn after_swap(mark: Mark, a: Text, b: Text) -> Mark {
  match mark {
    :start(:cell(serial)) if serial == a => :start(:cell(b))
    :start(:cell(serial)) if serial == b => :start(:cell(a))
    :end(:cell(serial)) if serial == a => :end(:cell(b))
    :end(:cell(serial)) if serial == b => :end(:cell(a))
    else => mark
  }
}

// Whether a mark is a group's, or that of a cell among `kept`.
pub spec fn is_kept(mark: Mark, kept: [Text]) -> Bool {
  match mark {
    :start(:cell(serial)) | :end(:cell(serial)) => kept.has(serial)
    else => true
  }
}

// `all` with `fresh` in place of `run`, and nothing else changed.
pub spec fn replaced(all: [Mark], run: [Mark], fresh: [Mark]) -> [Mark] {
  opaque
  first = run.first() else return all
  at = all.find(first) else return all
  if at + run.size > all.size or all[at..at + run.size] != run { return all }
  all[..at] + fresh + all[at + run.size..]
}

// `all` with `part` put in just before the mark `next`.
pub spec fn inserted(all: [Mark], part: Part, next: Mark) -> [Mark] {
  replaced(all, [next], marks(part) + [next])
}

// The mark that follows what's put into a group, before one of its parts or else at its end.
pub spec fn next_mark(group: Int, before: Id?) -> Mark {
  if before is some(id) { :start(id) } else { :end(:group(group)) }
}

// Whether `route` leads to a place where a part could be put in.
pub spec fn is_gap(group: Group, route: [Size]) -> Bool {
  [index, ..] = route else return false
  if route.size == 1 { return index <= group.parts.size }
  group.parts.get(index) is some(:group(inner)) and is_gap(inner, route[1..])
}

// The marks that come before the gap at `route`.
pub spec fn ahead(group: Group, route: [Size]) -> [Mark] {
  [index, ..] = route else return []
  if index > group.parts.size { return [] }
  spec own = [Mark.start(:group(group.number)), Mark.wired(group.number, group.wiring)]
    + marks_in(group.parts[..index])
  if route.size > 1 and group.parts.get(index) is some(:group(inner)) {
    own + ahead(inner, route[1..])
  } else {
    own
  }
}

// The marks that come after it.
pub spec fn behind(group: Group, route: [Size]) -> [Mark] {
  [index, ..] = route else return line(group)
  if index > group.parts.size { return [] }
  if route.size > 1 and group.parts.get(index) is some(:group(inner)) {
    behind(inner, route[1..])
      + marks_in(group.parts[index + 1..])
      + [Mark.end(:group(group.number))]
  } else {
    marks_in(group.parts[index..]) + [Mark.end(:group(group.number))]
  }
}
