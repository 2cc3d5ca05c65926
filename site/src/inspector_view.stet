// What can be done with the cell or the group that's picked.
import icons { Icon }
import widgets/menus
import ./figures { thousandths }
import ./layout { Group, Id }
import ./selection
import ./wording { group_name }
import ./workspace

live pack = workspace.bench.pack

fn pick_new(number: Int?) {
  if number is some(made) { selection.pick(:group(made)) }
}

fn move_to(id: Id, group: Int) {
  _ = workspace.change(
    bench => (id is :cell(serial) and bench.place(serial, group)) or bench.move(id, group, none)
  )
}

pub view Inspector() {
  <section
    class="inspector"
    class.idle={selection.picked is none}
    aria-label="Picked part"
    tabindex="-1"
  >
    match selection.picked {
      none => <p class="muted">"Pick a cell or a group to change it, or drag a row to move it."</p>
      some(:cell(serial)) => <CellActions serial={serial}/>
      some(:group(number)) => if @pack.group(number) is some(group) {
        <GroupActions group={group}/>
      }
    }
  </section>
}

view Heading(name: Text, detail: Text) {
  <header>
    <div><h3>{name}</h3><p class="muted">{detail}</p></div>
    <button class="ghost icon small" aria-label="Let go of {name}" on.click={selection.clear()}>
      <Icon name={icons.x}/>
    </button>
  </header>
}

view CellActions(serial: Text) {
  cell = workspace.bench.tray.get(serial) else return
  place = workspace.bench.place_of(serial)
  reasons = workspace.bench.reasons(serial)
  is_by_hand = reasons.has(:by_hand)

  <Heading
    name={serial}
    detail="{place} · {thousandths(cell.capacity)} mAh · {figures.milliohms(cell.resistance)} mΩ · {figures.volts(cell.nominal)}"
  />
  if not reasons.is_empty() { <p class="danger">"Rejected: {wording.reasons(reasons)}"</p> }
  <div class="actions">
    if reasons.is_empty() { <PlacingButtons serial={serial}/> }
    <button
      class="small"
      on.click={workspace.change(bench => bench.set_rejected([serial], not is_by_hand))}
    >
      if is_by_hand { "Take back the rejection" } else { "Reject by hand" }
    </button>
  </div>
  if selection.is_swapping {
    <p class="prompt" role="status">"Now pick the cell that {serial} should change places with."</p>
  }
}

view PlacingButtons(serial: Text) {
  <button class="small" aria-pressed={selection.is_swapping} on.click={selection.toggle_swapping()}>
    "Swap with…"
  </button>
  <MoveMenu id={:cell(serial)} excluded={[]}/>
  if @pack.find(:cell(serial)) is not none {
    <button class="small" on.click={pick_new(workspace.change(bench => bench.wrap(:cell(serial))))}>
      "Nest in a new group"
    </button>
    <button class="small" on.click={workspace.change(bench => bench.remove(:cell(serial)))}>
      "Make it a spare"
    </button>
  }
}

view GroupActions(group: Group) {
  number = group.number

  <Heading
    name={group_name(@pack, number)}
    detail="{wording.makeup(group)} · {group.serials().size.with_noun("cell")} · {workspace.rating(group)}"
  />
  <div class="actions">
    <button class="small" on.click={workspace.change(bench => bench.rewire(number))}>
      "Wire in {group.wiring.opposite().name}"
    </button>
    <menus.Menu class="small" disabled={workspace.bench.spares().is_empty()}>
      view label() { "Add a spare" <Icon name={icons.chevron_down}/> }
      for serial in workspace.bench.spares() {
        <menus.MenuItem on.click={move_to(:cell(serial), number)}>{serial}</menus.MenuItem>
      }
    </menus.Menu>
    <button class="small" on.click={pick_new(workspace.change(bench => bench.add_group(number)))}>
      "Add a group"
    </button>
    if number != @pack.number {
      <MoveMenu id={:group(number)} excluded={group.numbers()}/>
      <button
        class="small"
        on.click={pick_new(workspace.change(bench => bench.wrap(:group(number))))}
      >
        "Nest in a new group"
      </button>
      <button class="small" on.click={workspace.change(bench => bench.ungroup(number))}>
        "Ungroup"
      </button>
      <button class="small" on.click={workspace.change(bench => bench.remove(:group(number)))}>
        "Remove"
      </button>
    }
  </div>
}

// A group can't go inside itself, so its own numbers are `excluded`.
view MoveMenu(id: Id, excluded: List<Int>) {
  <menus.Menu class="small">
    view label() { "Move to" <Icon name={icons.chevron_down}/> }
    for number in @pack.numbers() if not excluded.has(number) {
      <menus.MenuItem on.click={move_to(id, number)}>{group_name(@pack, number)}</menus.MenuItem>
    }
  </menus.Menu>
}
