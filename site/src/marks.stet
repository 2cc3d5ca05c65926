// A pack written out in a line, like "([AB]C)", so that a claim can say all that an edit does. The
// line has every part, its place and each group's wiring. Only proofs use it.
import ./layout { Group, Id, Part, Wiring }

pub type Mark = start(Id) | wired(Int, Wiring) | end(Id)

pub spec fn marks(part: Part) -> List<Mark> {
  match part {
    :cell(serial) => [Mark.start(:cell(serial)), Mark.end(:cell(serial))]
    :group(group) => [Mark.start(:group(group.number)), Mark.wired(group.number, group.wiring)]
      + group.parts.flat_map(inner => marks(inner))
      + [Mark.end(:group(group.number))]
  }
}

pub spec fn marks_in(parts: [Part]) -> List<Mark> { parts.flat_map(part => marks(part)) }

pub spec fn line(group: Group) -> List<Mark> { marks(:group(group)) }

// What stands in a mark's place once the cells `a` and `b` have been swapped.
pub spec fn after_swap(mark: Mark, a: Text, b: Text) -> Mark {
  match mark {
    :start(:cell(serial)) if serial == a => :start(:cell(b))
    :start(:cell(serial)) if serial == b => :start(:cell(a))
    :end(:cell(serial)) if serial == a => :end(:cell(b))
    :end(:cell(serial)) if serial == b => :end(:cell(a))
    else => mark
  }
}

// Whether a mark is a group's, or that of a cell among `kept`.
pub spec fn is_kept(mark: Mark, kept: [Text]) -> Bool {
  match mark {
    :start(:cell(serial)) | :end(:cell(serial)) => kept.has(serial)
    else => true
  }
}
