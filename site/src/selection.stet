// The part that's picked, which every view highlights.
import ./layout { Id }
import ./workspace

var last_picked: Id? = none

// What was picked may have gone since, by an Undo or in another tab.
pub live picked: Id? = match @last_picked {
  some(:cell(serial)) if workspace.bench.tray.has(serial) => @last_picked
  some(:group(number)) if workspace.bench.pack.numbers().has(number) => @last_picked
  else => none
}

pub live picked_cell: Text? = if @picked is some(:cell(serial)) { serial } else { none }

pub fn pick(id: Id) { @last_picked = id }

pub fn clear() { @last_picked = none }
