// The answer in words and figures, or the reason why there isn't one.
import editing { Draft }
import icons { Icon }
import ./circuit
import ./curve { Curve }
import ./discharge { Conditions }
import ./entry { kept_entry }
import ./figures { decimals, duration, percent }
import ./outcome { Outcome }
import ./selection
import ./wording
import ./workspace

pub view Summary() {
  <section class="panel summary" aria-label="Result">
    <div class="top">
      if workspace.outcome is some(outcome) { <Verdict outcome={outcome}/> } else { <Refusal/> }
      <ConditionFields key={workspace.times_replaced} conditions={workspace.conditions}/>
    </div>
    if workspace.outcome is some(outcome) { <Figures outcome={outcome}/> }
  </section>
}

view Verdict(outcome: Outcome) {
  first = outcome.first_to_limit()
  others = outcome.duties.size - first.size

  <div class="verdict" role="status">
    if first is [only] {
      <h2><em>{only.serial}</em> " ends the discharge"</h2>
    } else {
      <h2><em>"{first.size} cells"</em> " end the discharge together"</h2>
    }
    <p>
      if first is [only] {
        "It sits at "
        <button class="link" on.click={selection.pick(:cell(only.serial))}>{only.position}</button>
        ", and reaches"
      } else {
        "They reach"
      }
      " the limit after " <b>{duration(outcome.hours)}</b>
      if others == 0 {
        ", and no charge is stranded."
      } else {
        ", with " <b>"{decimals(outcome.stranded, outcome.delivered)} Ah"</b>
        " stranded in {others.with_noun("other cell")}."
      }
    </p>
  </div>
}

pub view Refusal() {
  pack = workspace.bench.pack

  <div class="verdict refusal" role="alert">
    if pack.parts.is_empty() {
      <h2>"The pack has no cells yet"</h2>
      <p>"Choose Arrange to fill it from the tray, or add spares one at a time."</p>
    } else {
      <h2><Icon name={icons.ban}/>"This pack is refused"</h2>
      <ul>
        for index, fault in workspace.faults[..min(4, workspace.faults.size)] key index {
          <li>{wording.explain(fault, pack)}</li>
        }
        if workspace.faults.size > 4 { <li>"And {workspace.faults.size - 4} more."</li> }
      </ul>
      if workspace.faults.any(fault => fault is :mismatch(_, _)) {
        <p>
          "Branches in parallel need the same nominal voltage, or one would charge the other as soon as they touched. No discharge is calculated."
        </p>
      }
    }
  </div>
}

view Figures(outcome: Outcome) {
  hardest = outcome.hardest_worked()
  nominal = circuit.nominal(:group(workspace.bench.pack), workspace.bench.tray)

  <dl class="figures">
    <div>
      <dt>"Runtime"</dt>
      <dd>{duration(outcome.hours)}</dd>
      <dd>"at {workspace.conditions.load} A"</dd>
    </div>
    <div>
      <dt>"Delivered"</dt>
      <dd>"{decimals(outcome.delivered, outcome.delivered)} Ah"</dd>
      <dd>"at a nominal {figures.volts(nominal)}"</dd>
    </div>
    <div>
      <dt>"Stranded"</dt>
      <dd>{percent(outcome.stranded_share())}</dd>
      <dd>"of the cells' usable {decimals(outcome.usable, outcome.delivered)} Ah"</dd>
    </div>
    <div>
      <dt>"Highest load"</dt>
      <dd>"{hardest.peak_rate().to_fixed(2)} C"</dd>
      <dd>"{workspace.amps(hardest.peak_amps)} in {hardest.serial}"</dd>
    </div>
  </dl>
  if outcome.sagging() is some(duty) {
    <p class="alert warning sag">
      "At this load {duty.serial} sags below two thirds of its nominal voltage. A real pack would be cut off sooner than this model says."
    </p>
  }
}

view ConditionFields(conditions: Conditions) {
  var load = Draft.of(conditions.load)
  var limit = Draft.of(conditions.limit)

  live load_entry = kept_entry(
    conditions.load,
    () => @load.value(),
    on.accept: workspace.set_conditions(Conditions { ..workspace.conditions, load: value }),
    on.reset: @load = Draft.of(conditions.load),
  )

  live limit_entry = kept_entry(
    conditions.limit,
    () => @limit.value(),
    on.accept: workspace.set_conditions(Conditions { ..workspace.conditions, limit: value }),
    on.reset: @limit = Draft.of(conditions.limit),
  )

  <div class="conditions">
    <label>
      "Load (A)"
      <input
        inputmode="decimal"
        aria-invalid={@load_entry.is_bad}
        value={edit @load}
        on.change={@load_entry.enter()}
      />
    </label>
    <label data-tip="The discharge ends when any cell is down to this state of charge">
      "Limit (% SOC)"
      <input
        inputmode="numeric"
        aria-invalid={@limit_entry.is_bad}
        value={edit @limit}
        on.change={@limit_entry.enter()}
      />
    </label>
    <label>
      "Voltage curve"
      <select
        value={conditions.curve}
        on.change={workspace.set_conditions(Conditions { ..workspace.conditions, curve: value })}
      >
        for choice in Curve.all { <option value={choice.name}>{choice.label}</option> }
      </select>
    </label>
    if @load_entry.is_bad { <p class="danger" role="alert">{wording.load_rule}</p> }
    if @limit_entry.is_bad { <p class="danger" role="alert">{wording.limit_rule}</p> }
  </div>
}
