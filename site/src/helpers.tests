// Short ways to write a tray and a pack in a test.
import ./bench { Bench }
import ./cell { Cell, Tray }
import ./circuit { Circuit }
import ./layout { Group, Part }

// Each row has a serial number, mAh, mΩ and mV.
pub fn tray_of(rows: [(Str, Int, Int, Int)]) -> Tray {
  var tray = Tray()
  for (serial, capacity, resistance, nominal) in rows {
    tray[serial] = Cell { capacity: capacity * 1000, resistance: resistance * 1000, nominal }
  }

  tray
}

// Cells that are all alike, with a letter each for a serial number.
pub fn alike(letters: Str) -> Tray {
  var tray = Tray()
  for letter in letters.chars {
    tray["{letter}"] = Cell { capacity: 3_000_000, resistance: 30_000, nominal: 3600 }
  }

  tray
}

// Reads a pack such as "(A[BC])", where round brackets are in series and square ones in parallel.
// Its groups are numbered from 1, in the order that they open.
pub fn pack_of(sketch: Str) -> Group {
  var open = List<Group>(), count = 0
  for mark in sketch.chars {
    match mark {
      '(' | '[' => {
        count += 1
        open.push(Group { number: count, wiring: if mark == '(' { :series } else { :parallel } })
      }
      ')' | ']' => {
        group = open.pop() else break
        if open.is_empty() { return group }
        open[open.size - 1].parts.push(:group(group))
      }
      else => open[open.size - 1].parts.push(:cell("{mark}"))
    }
  }

  panic("the sketch's brackets don't match")
}

// The reverse of `pack_of`.
pub fn sketch(group: Group) -> Text {
  inside = group.parts.map(part => match part {
    :cell(serial) => serial
    :group(inner) => sketch(inner)
  })

  if group.wiring == :series { "({inside.join("")})" } else { "[{inside.join("")}]" }
}

pub fn bench_of(tray: Tray, sketch: Str) -> Bench {
  Bench.of(tray, pack_of(sketch)) else panic("the sketch repeats a cell, or has an unknown one")
}

pub fn circuit_of(tray: Tray, sketch: Str) -> Circuit {
  Circuit.of(bench_of(tray, sketch)) else panic("the sketch is refused")
}

pub fn is_near(actual: F64, expected: F64, tolerance: F64) -> Bool {
  (actual - expected).abs() <= tolerance
}
