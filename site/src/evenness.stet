// How even a pack is, before and after the swaps that are proposed.
import ./circuit { Circuit }
import ./discharge { Run }
import ./outcome { Outcome }
import ./rating
import ./swaps { Swap }

// `peak_rate` is the highest load on any cell, in C.
pub data Evenness { capacity_spread: F64?, peak_rate: F64 }

pub fn Evenness.of(run: Run) -> Evenness {
  Evenness {
    capacity_spread: rating.of_pack(run.circuit).capacity_spread,
    peak_rate: Outcome.of(run).hardest_worked().peak_rate(),
  }
}

pub fn Evenness.after(run: Run, proposed: [Swap]) -> Evenness {
  var bench = copy run.circuit.bench
  for swap in proposed { bench.swap(swap.a, swap.b) }
  sound = Circuit.of(bench) else panic("the search has run this very pack")
  Evenness.of(Run.of(sound, run.conditions))
}
