// The two bounds that reject cells.
import editing { Draft }
import ./cell { MicroampHours, Microohms }
import ./entry { kept_entry }
import ./numbers { rounded }
import ./screening { Bounds }
import ./wording
import ./workspace

live bounds = workspace.bench.screening.bounds

fn set_bounds(changed: Bounds) { workspace.change(bench => bench.set_bounds(changed)) }

fn is_capacity(amount: Int) -> Bool { MicroampHours.of(amount) is not none }

fn is_resistance(amount: Int) -> Bool { Microohms.of(amount) is not none }

pub view BoundFields() {
  <div class="bounds" role="group" aria-label="Bounds that reject cells">
    <BoundField
      label="Least capacity (mAh)"
      hint="A cell with less is rejected."
      bound={@bounds.least_capacity}
      allows={is_capacity}
      rule={wording.least_capacity_rule}
      on.enter={set_bounds(Bounds {
        ..@bounds,
        least_capacity: value.map(amount => MicroampHours(amount)),
      })}
    />
    <BoundField
      label="Most resistance (mΩ)"
      hint="A cell with more is rejected."
      bound={@bounds.most_resistance}
      allows={is_resistance}
      rule={wording.most_resistance_rule}
      on.enter={set_bounds(Bounds {
        ..@bounds,
        most_resistance: value.map(amount => Microohms(amount)),
      })}
    />
  </div>
}

fn draft_of(bound: Int?) -> Draft<F64> { Draft.of(F64(bound else return Draft<F64>.blank()) / 1e3) }

// A blank field is allowed, and means no bound. So that's `some(none)`, and a bad entry is none.
fn bound_in(draft: Draft<F64>, allows: fn(Int) -> Bool) -> Int?? {
  if draft.text().is_blank() { return some(none) }
  amount = rounded((try draft.value()) * 1e3)
  if allows(amount) { some(some(amount)) } else { none }
}

// Amounts are in thousandths, as a cell's are.
view BoundField(
  label: Str,
  hint: Str,
  bound: Int?,
  allows: fn(Int) -> Bool,
  rule: Str,
  on.enter: Int?,
) {
  var draft = draft_of(bound)

  live entry = kept_entry(
    bound,
    () => bound_in(@draft, allows),
    on.accept: on.enter(value),
    on.reset: @draft = draft_of(bound),
  )

  <label>
    {label}
    <input
      inputmode="decimal"
      placeholder="None"
      aria-invalid={@entry.is_bad}
      value={edit @draft}
      on.change={@entry.enter()}
    />
  </label>

  // The rule's room is always kept, or the outline would move under the click that enters a bound.
  <div class="note">
    <p class="unseen">{rule}</p>
    <p class="muted" class.unseen={@entry.is_bad}>{hint}</p>
    if @entry.is_bad { <p class="danger" role="alert">{rule}</p> }
  </div>
}
