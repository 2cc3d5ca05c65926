// Looks for swaps that even out the groups. Several methods suggest them, and each swap then gets a
// run of the full model, so every runtime that's promised has been calculated.
import ./circuit { Circuit }
import ./discharge { Conditions, Run }
import ./estimate
import ./laggards
import ./rating
import ./regrouping

// A method stops at this many swaps, as long as there's something worthwhile to propose.
const usual_swaps = 12

// Swaps that add less than this share to the runtime aren't worth the handling.
pub const worthwhile_gain = 0.002

// The way to Matched may be hundreds of swaps long. It's worth finishing if each usual number of
// them is worthwhile on average, or if the whole way adds this share.
const rebuilding_gain = 0.1

// A runtime that's within this share of another is level with it. When two groups are equally weak,
// mending one gains nothing until the other is mended too, so any method may make a level swap.
// Only `by_plan` makes one that loses more.
pub const level_margin = 0.0001

// How many of the best estimates get a full run before that method gives up.
const shortlist_size = 8

// With up to this many cells to swap, every swap is tried before the search says that there's none.
const small_tray = 40

// The places are where the cells stand after the swaps before this one. `hours` is the runtime once
// this one has been made too.
pub data Swap { a: Text, a_place: Text, b: Text, b_place: Text, hours: F64 }

// The methods, in the order that they're tried.
type Method =
  | by_estimate  // It swaps the cells that a quick estimate finds the most strained.
  | by_laggards  // It swaps out cells of high resistance.
  | by_trying(index: Size)  // It tries one of the pack's cells against all the rest.
  | by_plan(swaps: List<(Text, Text)>, is_worth_finishing: Bool)  // It swaps toward Matched.

// A search goes a swap at a time, so that the page can answer in between. `trial` has the current
// method's swaps, and `best` is what the earlier methods have to propose.
pub type Search { method: Method = :by_estimate, trial: Trial, best: List<Swap> = [] }

pub fn Search.new(run: Run, uses_spares: Bool) -> Search {
  Search { trial: Trial { start: run, latest: run, uses_spares } }
}

// Does a little more of the search, and returns false once it's over. Each arm says how long its
// method goes on, and which one follows it.
pub fn Search.advance(edit self) -> Bool {
  match @method {
    :by_estimate => {
      if @has_room() and @trial.add_estimated() { return true }
      @end_trial()
      @method = :by_laggards
    }
    :by_laggards => {
      if @has_room() and @trial.add_for_laggard() { return true }
      @end_trial()

      // Trying every swap is slow, so it's a last resort, and only for a small tray.
      is_trying_all = @best.is_empty() and @trial.swappable().size <= small_tray
      @method = if is_trying_all { :by_trying(0) } else { @trial.planned() }
    }
    :by_trying(index) => {
      // Each of the pack's cells has a trial of its own, of one swap at most.
      _ = @trial.add_best(@trial.pairs_from(index))
      @end_trial()
      is_last = index + 1 == @trial.placed()
      @method = if is_last { @trial.planned() } else { :by_trying(index + 1) }
    }
    :by_plan(swaps, is_worth_finishing) => {
      // A plan puts its best swaps first, and they may be worthwhile even if the whole way isn't.
      // So any plan is followed for the usual number.
      made = @trial.swaps.size
      is_followed = made < usual_swaps or (is_worth_finishing and @has_room())
      if not is_followed or made == swaps.size {
        @end_trial()
        return false
      }

      (a, b) = swaps[made]
      @trial.add(a, b, @trial.run_after(a, b))
    }
  }

  true
}

pub fn Search.proposal(self) -> List<Swap> { @best }

// A large pack may have dozens of equally weak groups. So while there's nothing to propose, a
// method has room for more than the usual number, up to a swap for each cell.
fn Search.has_room(self) -> Bool {
  made = @trial.swaps.size
  made < usual_swaps
    or (@best.is_empty() and @trial.worthwhile().is_empty() and made < @trial.placed())
}

// An earlier method's proposal stands, unless this one's adds a worthwhile share more.
fn Search.end_trial(edit self) {
  found = @trial.worthwhile()
  hours_to_beat = @best.last()?.hours else @trial.start.end().hours
  if found.last() is some(last) and adds_enough(hours_to_beat, last.hours) { @best = found }
  @trial.start_afresh()
}

// One method's swaps, which lead from the pack as it stands to `latest`.
type Trial { start: Run, latest: Run, swaps: List<Swap> = [], uses_spares: Bool }

fn Trial.start_afresh(edit self) {
  if not @swaps.is_empty() { (@latest, @swaps) = (copy @start, []) }
}

// How many cells the pack has.
fn Trial.placed(self) -> Size { @start.end().levels.size }

// The spares that may be brought in. Every method gets them from here.
fn Trial.spares(self) -> List<Text> {
  if @uses_spares { @latest.circuit.bench.spares() } else { [] }
}

fn Trial.swappable(self) -> List<Text> { @latest.circuit.bench.pack.serials() + @spares() }

// Adds the best estimate that a full run finds level or better. Returns false if there's none.
fn Trial.add_estimated(edit self) -> Bool {
  // Past the usual number, a swap has to mend a weak group, and not polish a pack that's even.
  least_gain = if @swaps.size >= usual_swaps { worthwhile_gain } else { 0.0 }
  for candidate in estimate.best_candidates(@latest, @spares(), shortlist_size, least_gain) {
    run = @run_after(candidate.a, candidate.b)
    if not @keeps_level(run) { continue }
    @add(candidate.a, candidate.b, run)
    return true
  }

  false
}

fn Trial.add_for_laggard(edit self) -> Bool { @add_best(laggards.pairs_to_try(@latest, @spares())) }

// Adds the swap that runs the longest. If none adds enough, it's the one that most eases the
// strain, since another group may be just as weak. Returns false if none does either.
fn Trial.add_best(edit self, pairs: [(Text, Text)]) -> Bool {
  var best: (Text, Text)? = none
  var best_score = (0.0, estimate.strain_to_beat(@latest, worthwhile_gain))
  for (a, b) in pairs {
    run = @run_after(a, b)
    hours = run.end().hours
    hours_if_worthwhile = if adds_enough(@latest.end().hours, hours) { hours } else { 0.0 }
    score = (-hours_if_worthwhile, estimate.strain_of(run, @latest))
    if @keeps_level(run) and score < best_score { (best, best_score) = ((a, b), score) }
  }

  (a, b) = best else return false
  @add(a, b, @run_after(a, b))
  true
}

// One cell with each after it that has the same nominal voltage, unless that swap can't add enough.
fn Trial.pairs_from(self, index: Size) -> List<(Text, Text)> {
  (serials, tray) = (@swappable(), @latest.circuit.bench.tray)
  cell = tray[serials[index]]
  serials[index + 1..]
    .filter(other => tray[other].nominal == cell.nominal and tray[other] != cell)
    .map(other => (serials[index], other))
    .filter(
      ((a, b)) => adds_enough(@latest.end().hours, most_hours(@swapped(a, b), @latest.conditions))
    )
}

// No pack gives more than its capacity, which is far quicker to work out than a run.
fn most_hours(sound: Circuit, conditions: Conditions) -> F64 {
  F64(rating.of_pack(sound).capacity) / 1e6 * (1.0 - conditions.floor()) / conditions.load
}

// The plan is empty unless the pack has strings in parallel.
fn Trial.planned(self) -> Method {
  plan = regrouping.toward_matched(@latest.circuit, @spares()) else return :by_plan([], false)
  hours = Run.of(plan.goal, @latest.conditions).end().hours
  least_gain = min(worthwhile_gain * F64(plan.swaps.size) / F64(usual_swaps), rebuilding_gain)
  :by_plan(plan.swaps, hours >= @latest.end().hours * (1.0 + least_gain))
}

fn Trial.swapped(self, a: Text, b: Text) -> Circuit {
  var bench = copy @latest.circuit.bench
  bench.swap(a, b)
  Circuit.of(bench) else panic("only cells of one nominal voltage are swapped")
}

fn Trial.run_after(self, a: Text, b: Text) -> Run { Run.of(@swapped(a, b), @latest.conditions) }

fn Trial.keeps_level(self, run: Run) -> Bool {
  run.end().hours >= @latest.end().hours * (1.0 - level_margin)
}

fn Trial.add(edit self, a: Text, b: Text, take run: Run) {
  bench = @latest.circuit.bench
  (a_place, b_place) = (bench.place_of(a), bench.place_of(b))
  @swaps.push(Swap { a, a_place, b, b_place, hours: run.end().hours })
  @latest = run
}

// The swaps up to the last one that made a worthwhile difference.
fn Trial.worthwhile(self) -> List<Swap> {
  var count: Size = 0, hours = @start.end().hours
  for index, swap in @swaps {
    if adds_enough(hours, swap.hours) { (count, hours) = (index + 1, swap.hours) }
  }

  @swaps[..count]
}

// A gain of just the worthwhile share counts, however the run has rounded it.
fn adds_enough(hours_before: F64, hours: F64) -> Bool {
  hours >= hours_before * (1.0 + worthwhile_gain - 1e-9)
}
