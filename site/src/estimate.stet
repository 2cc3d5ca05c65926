// Guesses which swaps would help, by treating a whole discharge as one long step.
import ./cell { Cell }
import ./discharge { Run }
import ./flow { Source, nanoamps }
import ./numbers { indexes }

// About how many cells' currents are worked out for one ranking. It's enough to try every swap in a
// pack of 40 cells. A larger pack tries its most strained cells against its least.
const budget = 120_000.0

// Each cell's rate is raised to this power, so the fastest few count for most of the strain.
const sharpness = 64

pub data Candidate { a: Text, b: Text, strain: F64 }

// The pack's cells in the outline's order, followed by the spares, with the largest first.
data Lineup { serials: List<Text>, cells: List<Cell>, sources: List<Source>, placed: Size }

// Returns up to `count` swaps that ease the strain on the pack, with the best first. Each eases it
// by at least as much as making its most strained cell last longer by the share `least_gain`.
pub fn best_candidates(run: Run, spares: [Text], count: Size, least_gain: F64) -> List<Candidate> {
  var lineup = Lineup.of(run, spares)
  rates = lineup.rates(run)
  pairs = lineup.pairs_to_try(rates)
  usual_rate = limiting_rate(run)
  to_beat = eased(rates, usual_rate, least_gain)
  var found = List<Candidate>()
  for (a, b) in pairs {
    lineup.swap(a, b)
    after = strain(lineup.rates(run), usual_rate)
    lineup.swap(a, b)
    if after < to_beat {
      found.push(Candidate { a: lineup.serials[a], b: lineup.serials[b], strain: after })
    }
  }

  found.sort_by(candidate => candidate.strain.sort_key())
  found.truncate(count)
  found
}

// The strain in a full run, on the scale of the run `before` the swap.
pub fn strain_of(run: Run, before: Run) -> F64 { strain(mean_rates(run), limiting_rate(before)) }

// What that has to get under, to be eased as `best_candidates` says.
pub fn strain_to_beat(run: Run, least_gain: F64) -> F64 {
  eased(mean_rates(run), limiting_rate(run), least_gain)
}

fn mean_rates(run: Run) -> List<F64> {
  run.end().levels.map(level => (1.0 - level) / run.end().hours)
}

fn limiting_rate(run: Run) -> F64 { (1.0 - run.conditions.floor()) / run.end().hours }

fn eased(rates: [F64], usual_rate: F64, least_gain: F64) -> F64 {
  highest = rates.max_by(rate => rate.sort_key()) else panic("a circuit has a cell")
  relief = strain([highest], usual_rate) - strain([highest / (1.0 + least_gain)], usual_rate)

  // A swap within one group changes nothing but the rounding.
  strain(rates, usual_rate) * (1.0 - 1e-6) - relief
}

fn strain(rates: [F64], usual_rate: F64) -> F64 {
  var total = 0.0
  for rate in rates { total += (rate / usual_rate).powi(sharpness) }
  total
}

fn Lineup.of(run: Run, spares: [Text]) -> Lineup {
  bench = run.circuit.bench
  var serials = bench.pack.serials()
  placed = serials.size
  serials.append(spares.sorted_by(serial => -bench.tray[serial].capacity))
  cells = serials.map(serial => bench.tray[serial])

  // How far the cells end up apart depends on the curve's slope near the limit.
  level = run.conditions.floor() + 0.03
  sources = cells.map(cell => discharge.source(cell, run.conditions.curve, level, run.end().hours))
  Lineup { serials, cells, sources, placed }
}

fn Lineup.swap(edit self, a: Size, b: Size) {
  @cells.swap(a, b)
  @sources.swap(a, b)
}

// Each placed cell's mean current for its capacity, in C. The highest is the first to its limit.
fn Lineup.rates(self, run: Run) -> List<F64> {
  (divided, _) =
    flow.solve(run.circuit.bench.pack, @sources[..@placed], nanoamps(run.conditions.load))
  var rates = divided.cell_amps()
  for index in 0..@placed { rates[index] /= @cells[index].amp_hours() }
  rates
}

// Pairs the most strained cells with the least strained, and with the largest spares.
fn Lineup.pairs_to_try(self, rates: [F64]) -> List<(Size, Size)> {
  breadth = (budget / F64(@placed)).sqrt().to_int_clamped(1, 1000)
  by_rate = indexes(@placed).sorted_by(index => (-rates[index]).sort_key())
  spares = indexes(@cells.size)[@placed..]
  var pairs = List<(Size, Size)>()
  for rank, strained in by_rate[..min(breadth, @placed)] {
    partners = @first_alike(strained, by_rate[rank + 1..].reversed(), breadth)
      + @first_alike(strained, spares, breadth)
    for other in partners { pairs.push((strained, other)) }
  }

  pairs
}

// Only cells of one nominal voltage are paired, so that no swap can unbalance a parallel group.
fn Lineup.first_alike(self, cell: Size, others: [Size], count: Size) -> List<Size> {
  var alike = others.filter(other => @cells[other].nominal == @cells[cell].nominal)
  alike.truncate(count)
  alike
}
