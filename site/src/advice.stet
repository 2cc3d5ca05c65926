// The swaps that are proposed for the pack as it stands. They're looked for after every change.
import ./evenness { Evenness }
import ./swaps { Search, Swap }
import ./workspace

pub var uses_spares = true

// It's none while the search is under way, so that swaps for an earlier pack are never offered.
pub var proposal: List<Swap>? = none

// How even the pack is now, and after all the swaps, if any are proposed.
pub var evenness: (Evenness, Evenness)? = none

// The two cells of the swap that the pointer is on.
pub var pointed_at = List<Text>()

task search {
  restart on workspace.bench, workspace.conditions, @uses_spares

  (@proposal, @evenness, @pointed_at) = (none, none, [])

  // The pauses let the page draw, and let another change stop the search.
  await sleep(30ms)
  start = copy workspace.run else return
  var search = Search(start, @uses_spares)
  while search.advance() { await sleep(1ms) }
  proposed = search.proposal()
  if not proposed.is_empty() {
    @evenness = (Evenness.of(start), Evenness.after(start, proposed))
  }

  @proposal = proposed
}

pub fn set_uses_spares(is_allowed: Bool) { @uses_spares = is_allowed }

pub fn point_at(serials: List<Text>) { @pointed_at = serials }

// Makes the first `count` swaps, as one step for Undo.
pub fn accept(count: Size) {
  proposed = @proposal.take() else return
  workspace.change(bench => for swap in proposed[..count] { bench.swap(swap.a, swap.b) })
}
