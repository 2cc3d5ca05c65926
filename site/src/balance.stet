// Evens out the capacities of parallel groups that are in series, by exchanging their branches.

// A cell, or a whole string. `cells` tells it from the others, and isn't looked at here.
pub data Branch { capacity: Int, cells: List<Size> }

pub fn total(group: [Branch]) -> Int { group.sum(branch => branch.capacity) }

// Whether no exchange of a branch of `a` for one of `b` would bring their capacities closer.
pub spec fn are_settled(a: [Branch], b: [Branch]) -> Bool {
  every x in a {
    every y in b {
      spec (new_a, new_b) = (total(a) - x.capacity + y.capacity, total(b) - y.capacity + x.capacity)
      (new_a - new_b).abs() >= (total(a) - total(b)).abs()
    }
  }
}

// Each exchange leaves both groups between what they were, so the smallest group never shrinks. It
// also lowers the sum of the groups' squares, so this comes to an end.
pub fn settle(edit groups: List<List<Branch>>) {
  claim every b in 0..groups.size {
    every a in 0..b { are_settled(groups[a], groups[b]) }
  }

  loop {
    var is_settled = true
    for b in 0..groups.size {
      for a in 0..b {
        (x, y) = best_exchange(groups[a], groups[b]) else continue
        (groups[a][x], groups[b][y]) = (copy groups[b][y], copy groups[a][x])
        is_settled = false
      }
    }

    if is_settled { return }
  }
}

// The indexes of the two branches whose exchange brings the groups closest, if any brings them
// closer.
fn best_exchange(a: [Branch], b: [Branch]) -> (Size, Size)? {
  claim (result is none) == are_settled(a, b)

  gap = total(a) - total(b)
  var best: (Size, Size)? = none, least = gap.abs()
  for x, given in a {
    for y, taken in b {
      left = (gap - 2 * (given.capacity - taken.capacity)).abs()
      if left < least { (best, least) = ((x, y), left) }
    }
  }

  best
}
