// Looks for swaps that even out the groups. Several methods suggest them, and each swap then gets a
// run of the full model, so every runtime that's promised has been calculated.
import ./circuit { Circuit }
import ./discharge { Conditions, Run }
import ./estimate
import ./laggards
import ./outcome { Outcome }
import ./rating
import ./regrouping

// The search stops at this many swaps, as long as they've made a worthwhile difference.
const usual_swaps = 12

// Swaps that add less than this share to the runtime aren't worth the handling.
pub const worthwhile_gain = 0.002

// The way to Matched may be hundreds of swaps long. So it's only followed past the usual number if
// each such number is worthwhile on average, or if the whole way adds this share.
const rebuilding_gain = 0.1

// When two groups are equally weak, mending one gains nothing until the other is mended too. So a
// swap may leave the runtime as it was, to within this share.
pub const level_margin = 0.0001

// How many of the best estimates get a full run before that method gives up.
const shortlist_size = 8

// With up to this many cells to swap, every swap is tried before the search says that there's none.
const small_tray = 40

// The places are where the cells stand after the swaps before this one. `hours` is the runtime once
// this one has been made too.
pub data Swap { a: Text, a_place: Text, b: Text, b_place: Text, hours: F64 }

// Each method starts afresh from the pack as it stands. `by_trying` pairs one of the pack's cells
// with all the rest, and `by_plan` makes its swaps in turn, even those that lose time.
type Method = by_estimate | by_laggards | by_trying(index: Size) | by_plan(List<(Text, Text)>)

// A search goes a swap at a time, so that the page can answer in between. `tried` has the current
// method's swaps, which lead to `latest`, and `best` is what the earlier methods have to propose.
pub type Search {
  start: Run,
  uses_spares: Bool,
  method: Method = :by_estimate,
  latest: Run,
  tried: List<Swap> = [],
  best: List<Swap> = [],
}

pub fn Search.new(run: Run, uses_spares: Bool) -> Search {
  Search { start: run, latest: run, uses_spares }
}

// Does a little more of the search, and returns false once it's over.
pub fn Search.advance(edit self) -> Bool {
  if @may_go_on() and @add_swap() { return true }
  found = @worthwhile()
  hours_to_beat = @best.last()?.hours else @start.end().hours
  if found.last() is some(last) and adds_enough(hours_to_beat, last.hours) { @best = found }
  @method = @next_method() else return false
  if not @tried.is_empty() { (@latest, @tried) = (copy @start, []) }
  true
}

pub fn Search.proposal(self) -> List<Swap> { @best }

fn Search.next_method(self) -> Method? {
  match @method {
    :by_estimate => :by_laggards
    :by_laggards if @best.is_empty() and @swappable().size <= small_tray => :by_trying(0)
    :by_trying(index) if index + 1 < @start.end().levels.size => :by_trying(index + 1)
    :by_laggards | :by_trying(_) => :by_plan(@plan())
    :by_plan(_) => none
  }
}

fn Search.plan(self) -> List<(Text, Text)> {
  plan = regrouping.toward_matched(@start.circuit, @swappable()) else return []
  hours = Run.of(plan.goal, @start.conditions).end().hours
  least_gain = min(worthwhile_gain * F64(plan.swaps.size) / F64(usual_swaps), rebuilding_gain)
  is_worth_it = hours >= @start.end().hours * (1.0 + least_gain)
  if is_worth_it { plan.swaps } else { plan.swaps[..min(usual_swaps, plan.swaps.size)] }
}

// A large pack may have dozens of equally weak groups. So a method goes on past the usual number
// while there's nothing to propose.
fn Search.may_go_on(self) -> Bool {
  @tried.size < usual_swaps
    or (@best.is_empty() and @worthwhile().is_empty() and @tried.size < @start.end().levels.size)
}

// Returns false if the method has no more to offer.
fn Search.add_swap(edit self) -> Bool {
  match @method {
    :by_estimate => @add_by_estimate()
    :by_laggards => @add_best(laggards.pairs_to_try(@latest, @uses_spares))
    :by_trying(index) => @tried.is_empty() and @add_best(@pairs_from(index))
    :by_plan(swaps) => {
      (a, b) = swaps.get(@tried.size) else return false
      @add(a, b, @run_after(a, b))
      true
    }
  }
}

fn Search.add_by_estimate(edit self) -> Bool {
  // Past the usual number, a swap has to mend a weak group, and not polish a pack that's even.
  least_gain = if @tried.size >= usual_swaps { worthwhile_gain } else { 0.0 }
  for candidate in estimate.best_candidates(@latest, @uses_spares, shortlist_size, least_gain) {
    run = @run_after(candidate.a, candidate.b)
    if not @keeps_level(run) { continue }
    @add(candidate.a, candidate.b, run)
    return true
  }

  false
}

// Adds the swap that gains the most. If none gains enough, it's the one that most eases the strain,
// since another group may be just as weak.
fn Search.add_best(edit self, pairs: [(Text, Text)]) -> Bool {
  var best: (Text, Text)? = none
  var best_score = (0.0, estimate.strain_to_beat(@latest, worthwhile_gain))
  for (a, b) in pairs {
    run = @run_after(a, b)
    gain = if adds_enough(@latest.end().hours, run.end().hours) { run.end().hours } else { 0.0 }
    score = (-gain, estimate.strain_of(run, @latest))
    if @keeps_level(run) and score < best_score { (best, best_score) = ((a, b), score) }
  }

  (a, b) = best else return false
  @add(a, b, @run_after(a, b))
  true
}

// The pack's cells, and then any spares that may be used.
fn Search.swappable(self) -> List<Text> {
  bench = @start.circuit.bench
  bench.pack.serials() + if @uses_spares { bench.spares() } else { [] }
}

// One cell with each after it that has the same nominal voltage, unless that swap can't add enough.
fn Search.pairs_from(self, index: Size) -> List<(Text, Text)> {
  (serials, tray) = (@swappable(), @start.circuit.bench.tray)
  cell = tray[serials[index]]
  serials[index + 1..]
    .filter(other => tray[other].nominal == cell.nominal and tray[other] != cell)
    .map(other => (serials[index], other))
    .filter(
      ((a, b)) => adds_enough(@start.end().hours, most_hours(@swapped(a, b), @start.conditions))
    )
}

// No pack gives more than its capacity, which is far quicker to work out than a run.
fn most_hours(sound: Circuit, conditions: Conditions) -> F64 {
  F64(rating.of_pack(sound).capacity) / 1e6 * (1.0 - conditions.floor()) / conditions.load
}

fn Search.swapped(self, a: Text, b: Text) -> Circuit {
  var bench = copy @latest.circuit.bench
  bench.swap(a, b)
  Circuit.of(bench) else panic("only cells of one nominal voltage are swapped")
}

fn Search.run_after(self, a: Text, b: Text) -> Run { Run.of(@swapped(a, b), @latest.conditions) }

fn Search.keeps_level(self, run: Run) -> Bool {
  run.end().hours >= @latest.end().hours * (1.0 - level_margin)
}

fn Search.add(edit self, a: Text, b: Text, take run: Run) {
  bench = @latest.circuit.bench
  (a_place, b_place) = (bench.place_of(a), bench.place_of(b))
  @tried.push(Swap { a, a_place, b, b_place, hours: run.end().hours })
  @latest = run
}

// The current method's swaps, up to the last one that made a worthwhile difference.
fn Search.worthwhile(self) -> List<Swap> {
  var count: Size = 0, hours = @start.end().hours
  for index, swap in @tried {
    if adds_enough(hours, swap.hours) { (count, hours) = (index + 1, swap.hours) }
  }

  @tried[..count]
}

// A gain of just the worthwhile share counts, however the run has rounded it.
fn adds_enough(hours_before: F64, hours: F64) -> Bool {
  hours >= hours_before * (1.0 + worthwhile_gain - 1e-9)
}

// How even a pack is. `peak_rate` is the highest load on any cell, in C.
pub data Evenness { capacity_spread: F64?, peak_rate: F64 }

pub fn Evenness.of(run: Run) -> Evenness {
  Evenness {
    capacity_spread: rating.of_pack(run.circuit).capacity_spread,
    peak_rate: Outcome.of(run).hardest_worked().peak_rate(),
  }
}

pub fn Evenness.after(run: Run, proposed: [Swap]) -> Evenness {
  var bench = copy run.circuit.bench
  for swap in proposed { bench.swap(swap.a, swap.b) }
  sound = Circuit.of(bench) else panic("the search has run this very pack")
  Evenness.of(Run.of(sound, run.conditions))
}
