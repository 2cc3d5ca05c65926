// The dialog that builds a regular pack from the tray.
import icons { Icon }
import widgets/dialog
import ./arrange { Count, Level }
import ./bench { Bench }
import ./layout { Wiring }
import ./selection
import ./workspace

const max_levels = 5

// A level as it's being typed.
data Entry { count: Count?, wiring: Wiring }

fn tally(needed: Int, usable: Size, bench: Bench) -> Text {
  cells = needed.with_noun("cell")
  is_whole_tray = usable == bench.tray.size
  if needed > usable {
    stock = if is_whole_tray { "the tray has {usable}" } else { "{usable} can be used" }
    return "That needs {cells}, and {stock}."
  }

  share = if is_whole_tray { cells } else { "{cells} of the {usable} that can be used" }
  "That uses {share}, and leaves {(bench.accepted().size - needed).with_noun("spare")}."
}

pub view ArrangeDialog(on.close) {
  var entries = arrange.suggested(workspace.bench.accepted().size)
    .map(level => Entry { count: level.count, wiring: level.wiring })

  live levels =
    @entries.filter_map(entry => entry.count.map(count => Level { count, wiring: entry.wiring }))
  live is_complete = @levels.size == @entries.size
  live needed = arrange.cells_needed(@levels)
  live available = workspace.bench.accepted().size

  fn add_level() {
    @entries.push(Entry { count: 2, wiring: @entries[@entries.size - 1].wiring.opposite() })
  }

  fn build() {
    if not @is_complete { return }
    built = arrange.arranged(workspace.bench.tray, @levels, screening: workspace.bench.screening)
      else return
    selection.clear()
    workspace.change(bench => bench = built)
    on.close()
  }

  <dialog.Dialog aria-label="Arrange the tray" on.close={on.close()}>
    <h2>"Arrange the tray"</h2>
    <p class="muted">
      "This replaces the outline with regular groups, filled in the tray's order."
    </p>
    <form on.submit={build()}>
      for index in 0..@entries.size {
        <div class="level">
          <span>
            if index == 0 { "Join" } else { "Then" }
          </span>
          <input
            aria-label="Count at level {index + 1}"
            inputmode="numeric"
            autofocus={index == 0}
            value={edit @entries[index].count}
          />
          <span>
            if index == 0 { "cells in" } else { "of those in" }
          </span>
          <select aria-label="Wiring at level {index + 1}" value={edit @entries[index].wiring}>
            for wiring in Wiring.all { <option value={wiring.name}>{wiring.name}</option> }
          </select>
        </div>
      }
      <div class="row">
        <button
          type="button"
          class="small"
          disabled={@entries.size == max_levels}
          on.click={add_level()}
        >
          <Icon name={icons.plus}/>"Add a level"
        </button>
        <button
          type="button"
          class="small ghost"
          disabled={@entries.size == 1}
          on.click={@entries.pop()}
        >
          "Remove the last"
        </button>
      </div>
      <p class="tally" class.danger={not @is_complete or @needed > @available} role="status">
        if not @is_complete {
          "Give each level a count from 1 to 1,000."
        } else {
          {tally(@needed, @available, workspace.bench)}
        }
      </p>
      <footer>
        <button type="button" on.click={on.close()}>"Cancel"</button>
        <button class="primary" disabled={not @is_complete or @needed > @available}>
          "Build the pack"
        </button>
      </footer>
    </form>
  </dialog.Dialog>
}
