// The dialog in which a tray's measurements are pasted, corrected or added to.
import widgets/dialog
import ./cell { Cell, Millivolts, Tray }
import ./columns { Unit }
import ./figures
import ./paste { Answer, Defaults, Origin, Reading, Voltage }
import ./screening { Bounds }
import ./tray_change
import ./wording
import ./workspace

const sample = "Serial\tCapacity (mAh)\tResistance (mΩ)\tNominal (V)\nA-001\t3012\t31.5\t3.6\nA-002\t2874\t35.2\t3.6"

const problems_shown = 5

type Volts = F64 where 0.5 <= it <= 100.0

// What becomes of the cells that are entered.
pub table Purpose | title: Str              | button: Str {
  replace         | "Tray measurements"     | "Use these cells"
  add             | "Add cells to the tray" | "Add these cells"
}

// A click outside doesn't close it, since that would lose what was pasted.
pub view PasteDialog(purpose: Purpose, initial: Text, on.accept, on.close) {
  var text = initial
  var capacity_unit = Unit.milliamp_hours
  var resistance_unit = Unit.milliohms
  var volts: Volts? = 3.6
  var answer: Answer? = none

  live nominal =
    @volts.map(typed => Millivolts((typed * 1000.0).round().to_int_clamped(500, 100_000)))
  live defaults = Defaults {
    capacity: @capacity_unit,
    resistance: @resistance_unit,
    nominal: @nominal else 3600,
  }

  live beside = if purpose == :add { workspace.bench.tray } else { Tray() }
  live reading = paste.read_tray(@text, @defaults, answer: @answer, beside: @beside)

  live is_ready = @nominal is not none and @reading.problems.is_empty() and @reading.tray.size > 0

  // An answer is asked for afresh if its heading goes, even if it then comes back.
  fn drop_stale_answer() {
    if @answer is some(said) and said.heading != @reading.asks_about { @answer = none }
  }

  fn accept() {
    if not @is_ready { return }
    tray = copy @reading.tray
    workspace.change(bench => match purpose {
      :replace => tray_change.use_tray(edit bench, tray)
      :add => bench.add_cells(tray)
    })

    on.accept()
  }

  // Escape is easily pressed by habit, and Undo can't bring the text back.
  action escape() {
    skip if running

    if @text == initial
        or await dialog.confirm(
          "Discard what you've entered?",
          accept: "Discard",
          decline: "Keep editing",
          is_destructive: true,
        ) {
      await on.close()
    }
  }

  <dialog.AlertDialog class="paste" role="dialog" aria-label={purpose.title} on.close={escape()}>
    <h2>{purpose.title}</h2>
    if purpose == :add {
      <p class="muted">"This paste adds to the cells that you have. The pack stays as it is."</p>
    }
    <form on.submit={accept()}>
      <label>
        "Cells"
        <textarea
          autofocus
          spellcheck="false"
          wrap="off"
          placeholder={sample}
          value={edit @text}
          on.input={drop_stale_answer()}
        ></textarea>
        <small>
          "A line for each cell: serial number, capacity, resistance and, if you have it, nominal voltage. With headings, in English or Korean, the columns can be in any order."
        </small>
      </label>
      <fieldset>
        <legend>"Where the text doesn't say"</legend>
        <UnitField label="Capacity is in" unit={edit @capacity_unit}/>
        <UnitField label="Resistance is in" unit={edit @resistance_unit}/>
        <label>
          "Nominal voltage (V)" <input inputmode="decimal" required value={edit @volts}/>
        </label>
      </fieldset>
      if @volts is none {
        <p class="danger" role="alert">{wording.typed_voltage_rule}</p>
      }
      if @reading.asks_about is some(heading) {
        <Question
          heading={heading}
          chosen={@answer?.voltage}
          on.choose={@answer = Answer { heading, voltage: value }}
        />
      }
      <Findings purpose={purpose} reading={@reading}/>
      <footer>
        <button type="button" on.click={on.close()}>"Cancel"</button>
        <button class="primary" disabled={not @is_ready}>{purpose.button}</button>
      </footer>
    </form>
  </dialog.AlertDialog>
}

view UnitField(label: Str, edit unit: Unit) {
  <label>
    {label}
    <select value={edit @unit}>
      for choice in Unit.all if choice.field == @unit.field {
        <option value={choice.name}>{choice.symbol}</option>
      }
    </select>
  </label>
}

view Question(heading: Text, chosen: Voltage?, on.choose: Voltage) {
  <fieldset class="question">
    <legend>"Is “{heading}” nominal or measured?"</legend>
    for voltage in Voltage.all {
      <label>
        <input
          type="radio"
          name="voltage"
          checked={chosen == voltage}
          on.change={on.choose(voltage)}
        />
        {voltage.label}
      </label>
    }
    if chosen == :measured {
      <p class="muted">"Every cell gets the nominal voltage that's typed above."</p>
    }
  </fieldset>
}

// Says what was understood, so that a wrong unit or column shows before it's used.
view Findings(purpose: Purpose, reading: Reading) {
  cells = reading.tray.values()
  is_adding = purpose == :add
  leaving = if is_adding {
    0
  } else {
    tray_change.count_leaving(workspace.bench.tray, reading.tray)
  }

  joined = reading.joined_lines
  bounds = workspace.bench.screening.bounds
  beyond = cells.count(cell => not bounds.reasons(cell).is_empty())

  <div class="findings" role="status">
    if not reading.problems.is_empty() {
      for index, problem in reading.problems[..min(problems_shown, reading.problems.size)]
          key index {
        <p class="danger">{problem}</p>
      }
      if reading.problems.size > problems_shown {
        <p class="danger">"And {reading.problems.size - problems_shown} more."</p>
      }
      if reading.origins.get(:serial) is some(:heading(_)) { <p>{origins(reading)}</p> }
    } else if cells.is_empty() {
      <p class="muted">"No cells yet."</p>
    } else {
      <p>
        <b>
          if is_adding { "This adds " } "{cells.size.with_noun("cell")}: "
        </b>
        {ranges(cells)}
      </p>
      if is_adding {
        <p>
          "The tray will then have {(workspace.bench.tray.size + cells.size).with_noun("cell")}."
        </p>
      }
      if beyond > 0 {
        rejected = if is_adding {
          "{beyond.with_commas()} of the new cells"
        } else {
          beyond.with_noun("cell")
        }
        <p class="warning">"The bounds reject {rejected}."</p>
      } else if bounds != (Bounds {}) {
        <p class="muted">
          "The bounds reject none of {if is_adding { "the new cells" } else { "them" }}."
        </p>
      }
      <p>{origins(reading)}</p>
      if not reading.ignored.is_empty() {
        <p class="muted">"Not used: {reading.ignored.join(", ")}"</p>
      }
      if leaving > 0 {
        <p class="muted">
          "This takes {leaving.with_noun("cell")} off the tray. Any that are still listed keep their places."
        </p>
      }
    }
    if not joined.is_empty() {
      spans = wording.some_of(joined.map(((first, last)) => "{first} to {last}"))
      <p class="warning">
        "Quotation marks join lines {spans}, so a cell on one of them may be left out."
      </p>
    }
  </div>
}

// Headings are partly a guess, so this says where each of the four values was found.
fn origins(reading: Reading) -> Text {
  (found, typed) = (reading.origins, reading.typed_voltages)
  voltage = match found.get(:nominal) {
    none => "is the typed one"
    some(origin) if typed == 0 => "comes from {name_of(origin)}"
    some(origin) =>
      "comes from {name_of(origin)}, but is the typed one for {typed.with_noun("cell")}"
  }

  "The serial number comes from {name_of(found[:serial])}, the capacity from {name_of(found[:capacity])} and the resistance from {name_of(found[:resistance])}. The nominal voltage {voltage}."
}

fn name_of(origin: Origin) -> Text {
  match origin {
    :heading(heading) => "“{heading}”"
    :column(number) => "column {number}"
  }
}

fn ranges(cells: [Cell]) -> Text {
  capacities = range(cells.map(cell => Int(cell.capacity)))
  resistances = range(cells.map(cell => Int(cell.resistance)))
  "{capacities} mAh, {resistances} mΩ, {range(cells.map(cell => Int(cell.nominal)))} V"
}

fn range(thousandths: [Int]) -> Text {
  (low, high) =
    (figures.thousandths(thousandths.min() else 0), figures.thousandths(thousandths.max() else 0))
  if low == high { low } else { "{low} to {high}" }
}
