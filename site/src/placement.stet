// Where each cell goes.
import ./bench { Bench }
import ./layout { Group, Route, in_order, spelled, uses_in }

pub data Place { serial: Text, route: Route }

// Every cell's place, in the outline's order.
pub fn places(group: Group) -> List<Place> {
  claim every serial: Text {
    result.count(place => place.serial == serial) == uses_in(group.parts, :cell(serial))
  }

  claim result.map(place => place.serial) == in_order(:group(group))
  claim every place in result { group.part_at(place.route) == some(:cell(place.serial)) }

  var found = List<Place>()
  for index, part in group.parts {
    invariant found.map(place => place.serial)
      == group.parts[..index].flat_map(done => in_order(done))
    invariant every serial: Text {
      found.count(place => place.serial == serial) == uses_in(group.parts[..index], :cell(serial))
    }

    invariant every place in found { group.part_at(place.route) == some(:cell(place.serial)) }

    match part {
      :cell(serial) => found.push(Place { serial, route: [index] })
      :group(inner) => found.append(places(inner)
        .map(place => Place { serial: place.serial, route: [index] + place.route }))
    }
  }

  found
}

// The harm to rule out, for whoever builds the pack: being sent to the tray twice for one cell, or
// for a cell that isn't there.
pub proof fn lists_each_cell_once(bench: Bench, serial: Text) {
  claim places(bench.pack).count(place => place.serial == serial)
    <= if bench.tray.has(serial) { 1 } else { 0 }
}

// Nor are two cells ever sent to one position.
pub proof fn gives_each_position_once(pack: Group, a: Place, b: Place) {
  require places(pack).has(a), places(pack).has(b), a.serial != b.serial

  claim spelled(pack, a.route) != spelled(pack, b.route)

  layout.positions_differ(pack, a.route, b.route)
}
