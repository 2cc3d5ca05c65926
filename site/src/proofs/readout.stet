// Shows that a frame's `amps` are in the same order as the pack's cells.
part of readout

// How many cells come before the part at the end of `route`.
spec fn rank(group: Group, route: [Size]) -> Int {
  [index, ..] = route else return 0
  part = group.parts.get(index) else return 0
  group.parts[..index].flat_map(ahead => in_order(ahead)).size
    + if part is :group(inner) { rank(inner, route[1..]) } else { 0 }
}

// A cell's serial number and its flow have the same index in their lists.
proof fn cells_line_up(pack: Group, tray: Tray, flow: Flow, route: [Size]) {
  require is_sound(:group(pack), tray), is_conserved(flow, :group(pack))

  claim if pack.part_at(route) is some(:cell(serial)) {
    in_order(:group(pack)).get(rank(pack, route)) == serial
      and flow.at(route) is some(own)
      and cell_flows(flow).get(rank(pack, route)) == own
  }

  if route.size > 0 and route[0] < pack.parts.size {
    spec index = route[0]
    as_many_flows_as_cells(pack, tray, flow, index)
    prove in_order(:group(pack))
      == pack.parts[..index].flat_map(part => in_order(part))
        + in_order(pack.parts[index])
        + pack.parts[index + 1..].flat_map(part => in_order(part))
    prove cell_flows(flow)
      == flow.parts[..index].flat_map(part => cell_flows(part))
        + cell_flows(flow.parts[index])
        + flow.parts[index + 1..].flat_map(part => cell_flows(part))
    if pack.parts[index] is :group(inner) {
      cells_line_up(inner, tray, flow.parts[index], route[1..])
    }
  }
}

proof fn as_many_flows_as_cells(group: Group, tray: Tray, flow: Flow, count: Int) {
  require is_sound(:group(group), tray),
    is_conserved(flow, :group(group)),
    0 <= count <= group.parts.size

  claim flow.parts[..count].flat_map(part => cell_flows(part)).size
    == group.parts[..count].flat_map(part => in_order(part)).size

  if count > 0 {
    as_many_flows_as_cells(group, tray, flow, count - 1)
    if group.parts[count - 1] is :group(inner) {
      as_many_flows_as_cells(inner, tray, flow.parts[count - 1], inner.parts.size)
    }
  }
}
