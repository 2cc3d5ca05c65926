import ./helpers { alike, any_circuit, bench_of, bounds_of, uneven }

test "a project reads back, unless its text has been changed to repeat a cell or a group" {
  project = Project {
    bench: bench_of(alike("ABC"), "([AB]C)"),
    conditions: Conditions { load: 2.5 },
  }

  saved = json.encode(project)
  expect json.try_decode<Project>(saved) == project
  expect json.try_decode<Project>(saved.replace(`"cell":"C"`, `"cell":"A"`)) is none
  expect json.try_decode<Project>(saved.replace(`"group":[2,`, `"group":[1,`)) is none
}

test "a project that the first version saved still opens" {
  cell = `{"capacity":3000000,"resistance":30000,"nominal":3600}`
  tray = "\{\"A\":{cell},\"B\":{cell},\"C\":{cell},\"D\":{cell}}"
  outline =
    `[{"cell":"A"},{"cell":"B"},{"group":[2,"parallel",2]},{"cell":"C"},{"group":[1,"series",2]}]`
  conditions = `{"load":2.5,"limit":10,"curve":"flat"}`
  saved = "\{\"bench\":\{\"tray\":{tray},\"outline\":{outline}},\"conditions\":{conditions}}"
  expect json.try_decode<Project>(saved) == Project {
    bench: bench_of(alike("ABCD"), "([AB]C)"),
    conditions: Conditions { load: 2.5, limit: 10, curve: :flat },
  }
}

test "any project reads back" (seed: u32, conditions: Conditions) {
  project = Project { bench: any_circuit(seed).bench, conditions }
  expect json.try_decode<Project>(json.encode(project)) == project
}

test "bounds and rejections read back, unless they've been changed to take in a placed cell" {
  var bench = uneven()
  bench.set_bounds(bounds_of(2000, 80))
  bench.set_rejected(["D"], true)
  project = Project { bench, conditions: Conditions { load: 2.5 } }
  saved = json.encode(project)
  expect json.try_decode<Project>(saved) == project
  for (before, after) in [
    (`["D"]`, `["A"]`),
    (`["D"]`, `["Z"]`),
    (`"most_resistance":80000`, `"most_resistance":79999`),
  ] {
    expect json.try_decode<Project>(saved.replace(before, after)) is none
  }
}
