// Facts about routes and counts, which the claims on edits and on readouts rest on.
part of layout

proof fn has_parent(pack: Group, route: [Size]) {
  require route.size > 0, pack.part_at(route) is not none

  claim pack.part_at(route[..route.size - 1]) is some(:group(group))
    and group.parts.get(route[route.size - 1]) == pack.part_at(route)

  if route.size > 1 and pack.parts[route[0]] is :group(inner) { has_parent(inner, route[1..]) }
}

pub proof fn only_holds_what_is_there(part: Part, number: Int, id: Id) {
  claim holds(part, number, id) == 0 or (uses(part, :group(number)) > 0 and uses(part, id) > 0)

  if part is :group(group) {
    prove every inner in group.parts {
      holds(inner, number, id) == 0 or (uses(inner, :group(number)) > 0 and uses(inner, id) > 0)
    } by {
      only_holds_what_is_there(inner, number, id)
    }
  }
}

pub proof fn holds_own_parts(pack: Group, route: [Size], group: Group, id: Id) {
  require pack.part_at(route) == some(:group(group))

  claim uses(:group(pack), :group(group.number)) >= 1
  claim if uses(:group(pack), :group(group.number)) == 1 {
    holds(:group(pack), group.number, id) == group.parts.count(part => part.id() == id)
  }

  prove every inner in pack.parts {
    holds(inner, group.number, id) == 0 or uses(inner, :group(group.number)) > 0
  } by {
    only_holds_what_is_there(inner, group.number, id)
  }

  if route.size > 0 and pack.parts[route[0]] is :group(inner) {
    holds_own_parts(inner, route[1..], group, id)
  }
}

pub proof fn in_order_as_often_as_used(part: Part, serial: Text) {
  claim in_order(part).count_of(serial) == uses(part, :cell(serial))

  if part is :group(group) {
    prove every inner in group.parts {
      in_order(inner).count_of(serial) == uses(inner, :cell(serial))
    } by {
      in_order_as_often_as_used(inner, serial)
    }

    prove every count in 0..=group.parts.size {
      group.parts[..count].flat_map(inner => in_order(inner)).count_of(serial)
        == uses_in(group.parts[..count], :cell(serial))
    }
  }
}
