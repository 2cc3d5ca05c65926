// The dialog that builds a regular pack from the tray.
import icons { Icon }
import widgets/dialog
import ./arrange { Count, Level }
import ./bench { Bench }
import ./cell { Millivolts }
import ./figures
import ./layout { Wiring }
import ./matching
import ./selection
import ./wording
import ./workspace

const max_levels = 5

table Method | label: Str            | about: Str {
  matched    | "Matched"             | "It takes the largest cells, and evens out their groups."
  in_order   | "In the tray's order" | "It takes the first cells, as they're listed."
}

// A level as it's being typed.
data Entry { count: Count?, wiring: Wiring }

fn suggestion(usable: Size) -> List<Entry> {
  arrange.suggested(usable).map(level => Entry { count: level.count, wiring: level.wiring })
}

fn tally(needed: Int, usable: Size, bench: Bench) -> Text {
  cells = needed.with_noun("cell")
  is_whole_tray = usable == bench.tray.size
  if needed > usable {
    stock = if is_whole_tray { "the tray has {usable}" } else { "{usable} can be used" }
    return "That needs {cells}, and {stock}."
  }

  share = if is_whole_tray { cells } else { "{cells} of the {usable} that can be used" }
  "That uses {share}, and leaves {(bench.accepted().size - needed).with_noun("spare")}."
}

pub view ArrangeDialog(on.close) {
  var method = Method.matched
  var picked: Millivolts? = none

  // Another tab may reject the last cell of the voltage that was picked. With no cells at all, any
  // voltage will do.
  live voltages = matching.voltages(workspace.bench)
  live nominal: Millivolts =
    (@voltages.first_where(each => each.0 == @picked) else @voltages.first() else (3600, 0)).0

  live available = match @method {
    :matched => matching.usable(workspace.bench, @nominal).size
    :in_order => workspace.bench.accepted().size
  }

  var entries = suggestion(@available)

  live levels =
    @entries.filter_map(entry => entry.count.map(count => Level { count, wiring: entry.wiring }))
  live is_complete = @levels.size == @entries.size
  live needed = arrange.cells_needed(@levels)

  // Until the recipe has been changed, it fits the cells that can be used.
  fn choose(way: Method, voltage: Millivolts) {
    is_untouched = @entries == suggestion(@available)
    (@method, @picked) = (way, voltage)
    if is_untouched { @entries = suggestion(@available) }
  }

  fn add_level() {
    @entries.push(Entry { count: 2, wiring: @entries[@entries.size - 1].wiring.opposite() })
  }

  fn build() {
    if not @is_complete { return }
    (tray, screening) = (workspace.bench.tray, workspace.bench.screening)
    attempt = match @method {
      :matched => matching.matched(workspace.bench, @nominal, @levels)
      :in_order => arrange.arranged(tray, @levels, screening: screening)
    }

    built = attempt else return
    selection.clear()
    workspace.change(bench => bench = built)
    on.close()
  }

  <dialog.Dialog aria-label="Arrange the tray" on.close={on.close()}>
    <h2>"Arrange the tray"</h2>
    <p class="muted">"This replaces the outline with regular groups, and skips any rejects."</p>
    <form on.submit={build()}>
      <fieldset class="method" aria-label="How the cells are chosen">
        for choice in Method.all {
          <label>
            <input
              type="radio"
              name="method"
              checked={@method == choice}
              on.change={choose(choice, @nominal)}
            />
            {choice.label}
          </label>
        }
        <p class="muted">{@method.about}</p>
      </fieldset>
      if @method == :matched and @voltages.size > 1 {
        <label>
          "Nominal voltage"
          <select value={@nominal} on.change={choose(@method, value)}>
            for (millivolts, count) in @voltages key millivolts {
              <option value="{millivolts}">
                "{figures.volts(millivolts)} ({count.with_noun("cell")})"
              </option>
            }
          </select>
        </label>
      }
      for index in 0..@entries.size {
        <div class="level">
          <span>
            if index == 0 { "Join" } else { "Then" }
          </span>
          <input
            aria-label="Count at level {index + 1}"
            inputmode="numeric"
            autofocus={index == 0}
            value={edit @entries[index].count}
          />
          <span>
            if index == 0 { "cells in" } else { "of those in" }
          </span>
          <select aria-label="Wiring at level {index + 1}" value={edit @entries[index].wiring}>
            for wiring in Wiring.all { <option value={wiring.name}>{wiring.name}</option> }
          </select>
        </div>
      }
      <div class="row">
        <button
          type="button"
          class="small"
          disabled={@entries.size == max_levels}
          on.click={add_level()}
        >
          <Icon name={icons.plus}/>"Add a level"
        </button>
        <button
          type="button"
          class="small ghost"
          disabled={@entries.size == 1}
          on.click={@entries.pop()}
        >
          "Remove the last"
        </button>
      </div>
      <p class="tally" class.danger={not @is_complete or @needed > @available} role="status">
        if not @is_complete {
          {wording.count_rule}
        } else {
          {tally(@needed, @available, workspace.bench)}
        }
      </p>
      <footer>
        <button type="button" on.click={on.close()}>"Cancel"</button>
        <button class="primary" disabled={not @is_complete or @needed > @available}>
          "Build the pack"
        </button>
      </footer>
    </form>
  </dialog.Dialog>
}
