// The proposed swaps, with what each would gain or lose.
import icons { Icon }
import ./advice
import ./evenness { Evenness }
import ./figures { duration }
import ./swaps { Swap }

pub view Swaps(hours: F64) {
  <section class="panel swaps" aria-label="Swaps" tabindex="-1">
    <header>
      <h2>"Even it out"</h2>
      <label>
        <input
          type="checkbox"
          role="switch"
          checked={advice.uses_spares}
          on.change={advice.set_uses_spares(checked)}
        />
        "Use spares"
      </label>
    </header>
    match advice.proposal {
      none => <p class="muted">"Looking for swaps…"</p>
      some(proposed) => if proposed.is_empty() {
        <NoSwaps/>
      } else {
        <Proposal proposed={proposed} hours={hours}/>
      }
    }
  </section>
}

view NoSwaps() {
  <div class="none">
    <Icon name={icons.circle_check}/>
    <b>"No swap to propose"</b>
    <p class="muted">
      "The search found none that adds {figures.percent(swaps.worthwhile_gain)} to the runtime."
    </p>
  </div>
}

view Proposal(proposed: List<Swap>, hours: F64) {
  best = proposed[proposed.size - 1].hours

  <p class="promise">
    "{proposed.size.with_noun("swap")} would make it last "
    <b>"{duration(best)}"</b>
    ", which is {figures.percent(best / hours - 1.0)} longer."
  </p>
  if advice.evenness is some((now, after)) { <Prospect now={now} after={after}/> }
  <div class="row">
    if proposed.size == 1 {
      <button class="primary" on.click={advice.accept(1)}>"Make the swap"</button>
    } else {
      <button class="primary" on.click={advice.accept(proposed.size)}>"Make all the swaps"</button>
      <button on.click={advice.accept(1)}>"Only the first"</button>
    }
  </div>
  <ol>
    for index, swap in proposed key index {
      <Step swap={swap} hours_before={if index == 0 { hours } else { proposed[index - 1].hours }}/>
    }
  </ol>
}

view Prospect(now: Evenness, after: Evenness) {
  loads = "from {now.peak_rate.to_fixed(2)} C to {after.peak_rate.to_fixed(2)} C"

  <p class="prospect">
    if now.capacity_spread is some(from) and after.capacity_spread is some(to) {
      "The capacity spread goes from {figures.percent(from)} to {figures.percent(to)}, and the highest load {loads}."
    } else {
      "The highest load goes {loads}."
    }
  </p>
}

view Step(swap: Swap, hours_before: F64) {
  <li on.pointerenter={advice.point_at([swap.a, swap.b])} on.pointerleave={advice.point_at([])}>
    <span><b>{swap.a}</b> " " <small>{swap.a_place}</small></span>
    <span class="sr-only">" with "</span>
    <Icon name={icons.arrow_left_right}/>
    <span><b>{swap.b}</b> " " <small>{swap.b_place}</small></span>
    " "
    if swap.hours > hours_before * (1.0 + swaps.level_margin) {
      <span class="gain">"+{duration(swap.hours - hours_before)}"</span>
    } else if swap.hours < hours_before and duration(hours_before - swap.hours) != duration(0.0) {
      <span class="gain warning">"−{duration(hours_before - swap.hours)}"</span>
    } else {
      <small class="gain">"pays off later"</small>
    }
  </li>
}
