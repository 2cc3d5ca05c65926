// The pack and its spares as a nested outline, whose rows can be dragged.
import browser
import extra/tree_view
import extra/tree_view/movable
import extra/viewers/trees
import widgets/toasts
import ./bounds_view { BoundFields }
import ./dialogs
import ./figures { milliohms, thousandths }
import ./inspector_view { Inspector }
import ./layout { Id }
import ./outline
import ./playback
import ./selection
import ./wording
import ./workspace

var row_picked_here = ""
var is_beside_diagram = true

// The tree scrolls to its selection. On a phone it's below all else, so following a pick in the
// diagram would scroll the diagram away.
live picked_row: Text? = match selection.picked {
  some(id) if @is_beside_diagram or outline.row_of(id) == @row_picked_here => outline.row_of(id)
  else => none
}

task follow_window_width {
  loop {
    @is_beside_diagram = not Window.matches_media("(max-width: 860px)")
    await Window.wait_for(["resize"])
  }
}

// The notice stays until the next change, since it may have many names in it.
task name_what_left {
  restart on workspace.just_rejected

  left = copy workspace.just_rejected
  first = left.first() else return
  if await toasts.show_with_button(wording.left_the_pack(left), "Show", duration: 0s) {
    selection.clear()
    pick(outline.row_of(:cell(first)))
  }
}

fn drop(move: movable.Move) {
  if not workspace.change(bench => outline.drop(edit bench, move)) {
    toasts.show("That can't go there. Drop it in a group, or among the spares.")
  }
}

fn pick(row: Str) {
  @row_picked_here = row
  if outline.id_of(row) is some(id) { selection.pick(id) } else { selection.clear() }
}

pub view Outline() {
  live items = outline.items(workspace.bench)
  live rows = trees.from_items(@items)
  live tree =
    tree_view.tree(@rows, selected: @picked_row, selects_branches: true, on.select: pick(value))

  <header>
    <h2>"Outline"</h2>
    <button class="small ghost" on.click={dialogs.add_cells()}>"Add cells"</button>
    <button class="small ghost" on.click={dialogs.edit_tray()}>"Edit the tray"</button>
    <button class="small" on.click={dialogs.arrange()}>"Arrange"</button>
  </header>
  <BoundFields key={workspace.times_replaced}/>
  <div class="heads" aria-hidden="true">
    <span class="measures"><span>"mAh"</span><span>"mΩ"</span></span>
    <span class="current">"Load"</span>
  </div>
  <movable.Movable
    class="rows"
    tree={@tree}
    label="Outline"
    locked={outline.locked_rows(@items)}
    on.move={drop(value)}
  >
    view text(row) {
      <RowText id={outline.id_of(row.id)} label={row.label} detail={row.detail}/>
    }
  </movable.Movable>
  <Inspector/>
}

view RowText(id: Id?, label: Text, detail: Text) {
  live readout = if id is some(known) { playback.readouts.get(known) } else { none }
  live is_faulty = id is some(:group(number)) and workspace.is_faulty(number)

  <span class="line" class.first={@is_faulty or (@readout?.is_first else false)}>
    if id is some(:cell(serial)) and workspace.bench.tray.get(serial) is some(cell) {
      <span class="cell">
        <span class="label">{label}</span>
        <Figures class="measures">
          " "<span>{thousandths(cell.capacity)}</span>" "<span>{milliohms(cell.resistance)}</span>
        </Figures>
      </span>
    } else {
      <span class="label"><b>{label}</b> " " <small>{detail}</small></span>
    }
    <span class="current">
      if @readout is some(now) { <Figures>" {workspace.amps(now.amps)}"</Figures> }
    </span>
  </span>
}

// A heading only shows while some of its figures are in sight. That depends on the font, the
// nesting, the width and the scrolling, so only the browser can tell.
view Figures(children: view(), ...span) {
  var is_in_sight = false

  fn watch(element: HTMLElement) {
    IntersectionObserver(
      changes => for change in changes { @is_in_sight = change.intersection_ratio >= 0.5 },
      threshold: 0.5,
    ).observe(element)
  }

  <span class.in-sight={@is_in_sight} on.mount={watch(element)} ...>children()</span>
}
