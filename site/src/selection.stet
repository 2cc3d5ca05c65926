// The part that's picked, which every view highlights.
import widgets/toasts
import ./layout { Id }
import ./workspace

var last_picked: Id? = none
var wants_swap = false

// What was picked may have gone since, by an Undo or in another tab.
pub live picked: Id? = match @last_picked {
  some(:cell(serial)) if workspace.bench.tray.has(serial) => @last_picked
  some(:group(number)) if workspace.bench.pack.numbers().has(number) => @last_picked
  else => none
}

pub live picked_cell: Text? = if @picked is some(:cell(serial)) { serial } else { none }

// While this is true, the next cell that's picked changes places with the one that's picked now.
pub live is_swapping =
  @wants_swap and @picked_cell is some(serial) and workspace.bench.accepts(serial)

pub fn pick(id: Id) {
  if @is_swapping and @picked_cell is some(first) and id is :cell(second) {
    if not workspace.bench.accepts(second) {
      toasts.show("{second} is rejected, so it can't be swapped.")
      return
    }

    workspace.change(bench => bench.swap(first, second))
  } else {
    @last_picked = id
  }

  @wants_swap = false
}

pub fn toggle_swapping() { @wants_swap = not @is_swapping }

// Leaves a swap unfinished, or else lets go of what's picked.
pub fn back_out() {
  if not @is_swapping { @last_picked = none }
  @wants_swap = false
}

pub fn clear() { (@last_picked, @wants_swap) = (none, false) }
