// Short ways to write a tray and a pack in a test.
import random
import ./arrange { Level, arranged }
import ./bench { Bench }
import ./cell { Cell, MicroampHours, Microohms, Tray }
import ./circuit { Circuit }
import ./discharge { Conditions, Run }
import ./heading { Field }
import ./layout { Group, Part }
import ./paste { Answer, Defaults, Origin, Reading, Voltage, read_tray }
import ./screening { Bounds }

// Each row has a serial number, mAh, mΩ and mV.
pub fn tray_of(rows: [(Str, Int, Int, Int)]) -> Tray {
  var tray = Tray()
  for (serial, capacity, resistance, nominal) in rows {
    tray[serial] = Cell { capacity: capacity * 1000, resistance: resistance * 1000, nominal }
  }

  tray
}

// Cells of these many mAh, lettered from A. They're all 30 mΩ and 3.6 V.
pub fn lettered(capacities: [Int]) -> Tray {
  tray_of(List.filled_by(capacities.size, at => ("ABCDEFGH"[at..at + 1], capacities[at], 30, 3600)))
}

// Cells that are all alike, with a letter each for a serial number.
pub fn alike(letters: Str) -> Tray {
  var tray = Tray()
  for letter in letters.chars {
    tray["{letter}"] = Cell { capacity: 3_000_000, resistance: 30_000, nominal: 3600 }
  }

  tray
}

// Reads a paste, with the dialog's fields as they are at first.
pub fn read_paste(text: Str) -> Reading { read_tray(text, Defaults {}) }

// Reads the text with this answer to whatever is asked about it.
pub fn read_as(voltage: Voltage, text: Str, defaults: Defaults = Defaults {}) -> Reading {
  answer = read_paste(text).asks_about.map(heading => Answer { heading, voltage })
  read_tray(text, defaults, answer: answer)
}

// The headings that were read, in the order of the fields.
pub fn headed(headings: [Text]) -> Map<Field, Origin> {
  Map.of(Field.all[..headings.size], field => (field, Origin.heading(headings[Int(field)])))
}

// Reads a pack such as "(A[BC])", where round brackets are in series and square ones in parallel.
// Its groups are numbered from 1, in the order that they open.
pub fn pack_of(sketch: Str) -> Group {
  var open = List<Group>(), count = 0
  for mark in sketch.chars {
    match mark {
      '(' | '[' => {
        count += 1
        open.push(Group { number: count, wiring: if mark == '(' { :series } else { :parallel } })
      }
      ')' | ']' => {
        group = open.pop() else break
        if open.is_empty() { return group }
        open[open.size - 1].parts.push(:group(group))
      }
      else => open[open.size - 1].parts.push(:cell("{mark}"))
    }
  }

  panic("the sketch's brackets don't match")
}

// The reverse of `pack_of`.
pub fn sketch(group: Group) -> Text {
  inside = group.parts.map(part => match part {
    :cell(serial) => serial
    :group(inner) => sketch(inner)
  })

  if group.wiring == :series { "({inside.join("")})" } else { "[{inside.join("")}]" }
}

pub fn bench_of(tray: Tray, sketch: Str) -> Bench {
  Bench.of(tray, pack_of(sketch)) else panic("the sketch repeats a cell, or has an unknown one")
}

// Bounds in mAh and mΩ.
pub fn bounds_of(least: Int?, most: Int?) -> Bounds {
  Bounds {
    least_capacity: least.map(amount => MicroampHours(amount * 1000)),
    most_resistance: most.map(amount => Microohms(amount * 1000)),
  }
}

// C is in series with the pair B and A, and D is a spare.
pub fn uneven() -> Bench {
  tray = tray_of([
    ("A", 2000, 20, 3600), ("B", 3000, 80, 3600), ("C", 6000, 10, 3600), ("D", 2500, 40, 3600),
  ])
  bench_of(tray, "(C[BA])")
}

pub fn sound(bench: Bench) -> Circuit { Circuit.of(bench) else panic("the pack is refused") }

pub fn circuit_of(tray: Tray, sketch: Str) -> Circuit { sound(bench_of(tray, sketch)) }

// The pack that a recipe makes of a tray, in the tray's order.
pub fn circuit_by_recipe(tray: Tray, levels: [Level]) -> Circuit {
  sound(arranged(tray, levels) else panic("the tray has too few cells"))
}

pub fn hours_of(circuit: Circuit, conditions: Conditions) -> F64 {
  Run.of(circuit, conditions).end().hours
}

pub fn is_near(actual: F64, expected: F64, tolerance: F64) -> Bool {
  (actual - expected).abs() <= tolerance
}

// Cells in series. K0 has 2,000 mAh, and each of the rest has 10 more than the one before.
pub fn long_string(size: Size) -> Circuit {
  var tray = Tray(), pack = Group { number: 1, wiring: :series }
  for index in 0..size {
    tray["K{index}"] = Cell {
      capacity: 2_000_000 + index * 10_000,
      resistance: 30_000,
      nominal: 3600,
    }

    pack.parts.push(:cell("K{index}"))
  }

  sound(Bench.of(tray, pack) else panic("a cell is repeated"))
}

// A pack of uneven 3.6 V cells, nested up to four deep, whose parallel branches all match.
pub fn any_circuit(seed: Int) -> Circuit {
  var builder = Builder { rng: random.new(seed) }
  pack = builder.group(1 + builder.rng.below(3), 4)
  sound(Bench.of(builder.tray, pack) else panic("a part is repeated"))
}

type Builder { rng: random.Rng, tray: Tray = Tray(), groups: Int = 0 }

// Every way through the group passes `length` cells.
fn Builder.group(edit self, length: Int, depth: Int) -> Group {
  @groups += 1
  is_parallel = depth > 1 and @rng.below(2) == 0
  var group = Group { number: @groups, wiring: if is_parallel { :parallel } else { :series } }
  var left = if is_parallel { length * (2 + @rng.below(3)) } else { length }
  while left > 0 {
    own = if is_parallel { length } else if depth == 1 { 1 } else { 1 + @rng.below(left) }
    is_cell = own == 1 and (depth == 1 or @rng.below(2) == 0)
    group.parts.push(if is_cell { @cell() } else { :group(@group(own, depth - 1)) })
    left -= own
  }

  group
}

fn Builder.cell(edit self) -> Part {
  serial = "K{@tray.size}"
  (capacity, resistance) = (1_000_000 + @rng.below(4_000_000), 10_000 + @rng.below(90_000))
  @tray[serial] = Cell { capacity, resistance, nominal: 3600 }
  :cell(serial)
}
