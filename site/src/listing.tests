import ./arrange { in_parallel, in_series }
import ./cell { Cell, Tray }
import ./discharge { Conditions, Run }
import ./helpers { alike, circuit_by_recipe, is_near, long_string }

// K1000 is first in the tray and K1 is last, and no two cells have the same measurements.
test "the largest tray's file has every cell, in its own position and with its own figures" {
  var tray = Tray()
  for number in reverse 1..=1000 {
    tray["K{number}"] = Cell {
      capacity: number * 1000 + 500,
      resistance: number * 1000 + 250,
      nominal: 3650,
    }
  }

  levels = [in_parallel(25), in_series(40)]
  lines = placement_file(circuit_by_recipe(tray, levels)).split_text("\r\n").list()
  expect lines[0] == "\u{feff}Serial,Position,Capacity (mAh),Resistance (mΩ),Nominal (V)"
  expect lines.size == 1002 and lines[1001] == ""
  for number in 1..=1000 {
    ahead = 1000 - number
    expect lines[number]
      == "K{number},S{ahead / 25 + 1}-P{ahead % 25 + 1},{number}.5,{number}.25,3.65"
  }
}

test "a serial number that a spreadsheet would split, shorten or run is written safely" {
  (serial, shown) = each(
    ("셀-7", "셀-7"),
    (`A,"7"`, `A,"7"`),
    ("007", "'007"),
    ("400638133393", "'400638133393"),
    ("=1+1", "'=1+1"),
  )

  var tray = Tray()
  tray[serial] = alike("A")["A"]
  file = placement_file(circuit_by_recipe(tray, [in_series(1)]))
  expect csv.rows(file, ',')[1] == [shown, "S1", "3000", "30", "3.6"]
}

test "every row of a long table has its own cell's figures" {
  circuit = long_string(200)
  rows = cell_rows(circuit.bench, Outcome.of(Run.of(circuit, Conditions { load: 2.0 })))
  expect rows.size == 200
  for index, row in rows {
    expect row.serial == "K{index}" and row.position == "S{index + 1}"
    expect row.is_first == (index == 0) and row.peak_amps == 2.0
    expect row.stranded is some(left) and is_near(left, F64(index) / 100.0, 1e-9)
  }
}
