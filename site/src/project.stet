// All that's saved in the browser, and that Undo brings back.
import json { Json }
import ./bench { Bench }
import ./discharge { Conditions }

pub data Project { bench: Bench, conditions: Conditions }
pub Project is Json

pub fn Project.is_same(self, other: Project) -> Bool {
  claim result == identical(self, other)

  self == other
}
