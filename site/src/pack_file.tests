import ./cell { Cell }
import ./discharge { Conditions }
import ./helpers { bench_of, tray_of }

// D is a spare, and the tray isn't in the order of its serial numbers or of the pack.
fn sample() -> Project {
  var tray = tray_of([("D", 2500, 40, 3200), ("A", 2000, 20, 3600), ("C", 6000, 10, 3600)])
  tray["B"] = Cell { capacity: 4_910_500, resistance: 17_881, nominal: 3600 }
  Project {
    bench: bench_of(tray, "(C[BA])"),
    conditions: Conditions { load: 2.5, limit: 10, curve: :straight },
  }
}

// People keep such files, so this one has to go on opening whatever is written later.
const sample_file = `
  {
    "format": "Cells in Series and Parallel",
    "load": 2.5,
    "limit": 10,
    "curve": "straight",
    "tray": [
      {"serial": "D", "mAh": 2500.000, "milliohms": 40.000, "nominal_volts": 3.200},
      {"serial": "A", "mAh": 2000.000, "milliohms": 20.000, "nominal_volts": 3.600},
      {"serial": "C", "mAh": 6000.000, "milliohms": 10.000, "nominal_volts": 3.600},
      {"serial": "B", "mAh": 4910.500, "milliohms": 17.881, "nominal_volts": 3.600}
    ],
    "outline": [
      {"cell": "C"}, {"cell": "B"}, {"cell": "A"},
      {"group": [2, "parallel", 2]}, {"group": [1, "series", 2]}
    ]
  }
  `

test "a file has the tray in its order, the outline and the conditions" {
  expect json.parse(write(sample())).json() == json.parse(sample_file).json()
}
