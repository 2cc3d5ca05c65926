// All that's saved in the browser, and that Undo brings back.
import json { Json }
import ./bench { Bench }
import ./discharge { Conditions }

pub data Project { bench: Bench, conditions: Conditions }
pub Project is Json

// `==` ignores the tray's order, which Arrange and the spares follow.
pub fn Project.is_same(self, other: Project) -> Bool {
  claim result == identical(self, other)

  proof maps_go_by_entries()
  self == other
    and @bench.tray.keys() == other.bench.tray.keys()
    and @bench.screening.by_hand.keys() == other.bench.screening.by_hand.keys()
}
