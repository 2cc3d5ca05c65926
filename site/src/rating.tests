import ./helpers { any_circuit, circuit_of, is_near, tray_of }

// Written from the rules alone. It gives µAh and µΩ.
fn slowly(part: Part, tray: Tray) -> (Int, F64) {
  match part {
    :cell(serial) => (tray[serial].capacity, F64(tray[serial].resistance))
    :group(group) => {
      var (capacity, resistance) = slowly(group.parts[0], tray)
      for inner in group.parts[1..] {
        (more, other) = slowly(inner, tray)
        (capacity, resistance) = match group.wiring {
          :series => (min(capacity, more), resistance + other)
          :parallel => (capacity + more, resistance * other / (resistance + other))
        }
      }

      (capacity, resistance)
    }
  }
}

test "every group of any pack is rated as if its parts were joined one at a time" (seed: u32) {
  sound = any_circuit(seed)
  (pack, tray) = (sound.bench.pack, sound.bench.tray)
  ratings = of_groups(sound)
  expect ratings.map(rating => rating.number) == pack.numbers()
  for rating in ratings {
    part = pack.part_at(rating.route) else panic("a route leads to a part")
    (capacity, resistance) = slowly(part, tray)
    expect part.id() == :group(rating.number)
    expect rating.capacity == capacity and is_near(rating.resistance, resistance, 1e-6)
  }
}

test "only a series group whose parts differ has a smallest, and one part has no spread" {
  tray = tray_of([
    ("A", 2000, 10, 3600), ("B", 5000, 20, 3600), ("C", 2000, 60, 3600), ("D", 3000, 30, 3600),
  ])
  string = of_pack(circuit_of(tray, "(ABC)"))
  expect string.smallest == [0, 2] and string.capacity_spread == 1.0
  expect string.resistance_spread == 50.0 / 30.0
  expect of_pack(circuit_of(tray, each("[ABC]", "(AC)", "([AD]B)"))).smallest == []
  single = of_pack(circuit_of(tray, "([AB])"))
  expect single.capacity_spread is none and single.resistance_spread is none
}
