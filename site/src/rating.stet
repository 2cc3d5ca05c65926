// A group's capacity and resistance, and how even its parts are.
import ./cell { Tray }
import ./circuit { Circuit }
import ./layout { Group, Part, Route }
import ./numbers { indexes }

// `capacity` is in µAh and `resistance` in µΩ. A group of one part has no spreads. `smallest` has
// the indexes of the parts that hold a series group back, unless they're all the same.
pub data Rating {
  route: Route,
  number: Int,
  nominal: Int,
  capacity: Int,
  resistance: F64,
  capacity_spread: F64?,
  resistance_spread: F64?,
  smallest: List<Size>,
}

// The pack and then every group in it, in the outline's order. It takes a Circuit, since a refused
// pack has no such figures.
pub fn of_groups(sound: Circuit) -> List<Rating> { rate(sound.bench.pack, sound.bench.tray, []) }

pub fn of_pack(sound: Circuit) -> Rating { of_groups(sound)[0] }

fn rate(group: Group, tray: Tray, route: [Size]) -> List<Rating> {
  var capacities = List<Int>(), resistances = List<F64>(), inside = List<Rating>()
  for index, part in group.parts {
    match part {
      :cell(serial) => {
        capacities.push(tray[serial].capacity)
        resistances.push(F64(tray[serial].resistance))
      }
      :group(inner) => {
        ratings = rate(inner, tray, route + [index])
        capacities.push(ratings[0].capacity)
        resistances.push(ratings[0].resistance)
        inside.append(ratings)
      }
    }
  }

  is_series = group.wiring == :series
  least = capacities.min() else panic("a circuit has no empty group")
  own = Rating {
    route,
    number: group.number,
    nominal: circuit.nominal(:group(group), tray),
    capacity: if is_series { least } else { capacities.sum() },
    resistance: if is_series {
      total(resistances)
    } else {
      1.0 / total(resistances.map(resistance => 1.0 / resistance))
    },
    capacity_spread: spread(capacities.map(capacity => F64(capacity))),
    resistance_spread: spread(resistances),
    smallest: if is_series and capacities.any(capacity => capacity != least) {
      indexes(capacities.size).filter(index => capacities[index] == least)
    } else {
      []
    },
  }

  [own] + inside
}

fn total(values: [F64]) -> F64 {
  var sum = 0.0
  for value in values { sum += value }
  sum
}

// The largest minus the smallest, over the mean.
fn spread(values: [F64]) -> F64? {
  if values.size < 2 { return none }
  var largest = values[0], smallest = values[0]
  for value in values {
    (largest, smallest) = (max(largest, value), min(smallest, value))
  }

  (largest - smallest) / (total(values) / F64(values.size))
}
