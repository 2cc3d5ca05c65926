// Looks for swaps that even out the groups. A quick estimate ranks the candidates, and the full
// model then has to confirm each one, so every runtime that's promised has been calculated.
import ./circuit { Circuit }
import ./discharge { Run }
import ./estimate
import ./outcome { Outcome }
import ./rating

// The search stops at this many swaps, as long as they've made a worthwhile difference.
const usual_swaps = 12

// Swaps that add less than this share to the runtime aren't worth the handling.
pub const worthwhile_gain = 0.002

// When two groups are equally weak, mending one gains nothing until the other is mended too. So a
// swap may leave the runtime as it was, to within this share.
pub const level_margin = 0.0001

// How many of the best estimates get a full run before the search gives up.
const shortlist_size = 8

// The places are where the cells stand after the swaps before this one. `hours` is the runtime once
// this one has been made too.
pub data Swap { a: Text, a_place: Text, b: Text, b_place: Text, hours: F64 }

// A search goes a swap at a time, so that the page can answer in between.
pub type Search { start_hours: F64, latest: Run, uses_spares: Bool, tried: List<Swap> = [] }

pub fn Search.new(run: Run, uses_spares: Bool) -> Search {
  Search { start_hours: run.end().hours, latest: run, uses_spares }
}

// Tries to add a swap, and returns false once there are no more to find.
pub fn Search.advance(edit self) -> Bool {
  is_overtime = @tried.size >= usual_swaps
  if is_overtime and (not @proposal().is_empty() or @tried.size >= @latest.end().levels.size) {
    return false
  }

  // A large pack may have dozens of equally weak groups. So the search goes on while it's mending
  // them, but not to polish a pack that's already even.
  least_gain = if is_overtime { worthwhile_gain } else { 0.0 }
  for candidate in estimate.best_candidates(@latest, @uses_spares, shortlist_size, least_gain) {
    var bench = copy @latest.circuit.bench
    (a, b) = (candidate.a, candidate.b)
    (a_place, b_place) = (bench.place_of(a), bench.place_of(b))
    bench.swap(a, b)
    run = Run.of(Circuit.of(bench) else continue, @latest.conditions)
    hours = run.end().hours
    if hours < @latest.end().hours * (1.0 - level_margin) { continue }
    @tried.push(Swap { a, a_place, b, b_place, hours })
    @latest = run
    return true
  }

  false
}

// The swaps to propose, which stop at the last one that made a worthwhile difference.
pub fn Search.proposal(self) -> List<Swap> {
  var count: Size = 0, hours = @start_hours
  for index, swap in @tried {
    if swap.hours > hours * (1.0 + worthwhile_gain) { (count, hours) = (index + 1, swap.hours) }
  }

  @tried[..count]
}

// How even a pack is. `peak_rate` is the highest load on any cell, in C.
pub data Evenness { capacity_spread: F64?, peak_rate: F64 }

pub fn Evenness.of(run: Run) -> Evenness {
  Evenness {
    capacity_spread: rating.of_pack(run.circuit).capacity_spread,
    peak_rate: Outcome.of(run).hardest_worked().peak_rate(),
  }
}

pub fn Evenness.after(run: Run, proposed: [Swap]) -> Evenness {
  var bench = copy run.circuit.bench
  for swap in proposed { bench.swap(swap.a, swap.b) }
  sound = Circuit.of(bench) else panic("the search has run this very pack")
  Evenness.of(Run.of(sound, run.conditions))
}
