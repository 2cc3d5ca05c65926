// Evens out the capacities of parallel groups that are in series, by exchanging their branches.

// A cell, or a whole string. `cells` tells it from the others, and isn't looked at here.
pub data Branch { capacity: Int, cells: List<Size> }

pub fn total(group: [Branch]) -> Int { group.sum(branch => branch.capacity) }

// Whether no exchange of a branch of `a` for one of `b` would bring their capacities closer.
pub spec fn are_settled(a: [Branch], b: [Branch]) -> Bool {
  every x in a {
    every y in b { not brings_closer(total(a), total(b), x, y) }
  }
}

spec fn brings_closer(a: Int, b: Int, x: Branch, y: Branch) -> Bool {
  ((a - x.capacity + y.capacity) - (b - y.capacity + x.capacity)).abs() < (a - b).abs()
}

spec fn are_all_settled(groups: [List<Branch>], count: Int) -> Bool {
  every b in 0..min(count, groups.size) {
    every a in 0..b { are_settled(groups[a], groups[b]) }
  }
}

// Each exchange leaves both groups between what they were, so the smallest group never shrinks. It
// also lowers the sum of the groups' squares, so this comes to an end.
pub fn settle(edit groups: List<List<Branch>>) {
  claim groups.size == old groups.size and are_all_settled(groups, groups.size)

  loop {
    var is_settled = true
    for b in 0..groups.size {
      for a in 0..b {
        invariant if is_settled {
          are_all_settled(groups, b) and every done in 0..a { are_settled(groups[done], groups[b]) }
        }

        (x, y) = best_exchange(groups[a], groups[b]) else continue
        (groups[a][x], groups[b][y]) = (copy groups[b][y], copy groups[a][x])
        is_settled = false
      }
    }

    if is_settled { return }
  }
}

// The indexes of the two branches whose exchange brings the groups closest, if any brings them
// closer.
fn best_exchange(a: [Branch], b: [Branch]) -> (Size, Size)? {
  claim (result is none) == are_settled(a, b)

  gap = total(a) - total(b)
  var best: (Size, Size)? = none, least = gap.abs()
  for x, given in a {
    invariant least <= gap.abs()
      and if best is none {
        least == gap.abs() and every done in a[..x] {
          every other in b { not brings_closer(total(a), total(b), done, other) }
        }
      } else {
        not are_settled(a, b)
      }

    for y, taken in b {
      invariant least <= gap.abs()
        and if best is none {
          least == gap.abs()
            and every other in b[..y] { not brings_closer(total(a), total(b), given, other) }
        } else {
          not are_settled(a, b)
        }

      left = (gap - 2 * (given.capacity - taken.capacity)).abs()
      if left < least { (best, least) = ((x, y), left) }
    }
  }

  best
}
