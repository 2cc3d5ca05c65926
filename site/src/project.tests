import ./helpers { alike, bench_of }

test "a project reads back, unless its text has been changed to repeat a cell or a group" {
  project = Project {
    bench: bench_of(alike("ABC"), "([AB]C)"),
    conditions: Conditions { load: 2.5 },
  }

  saved = json.encode(project)
  expect json.try_decode<Project>(saved) == project
  expect json.try_decode<Project>(saved.replace(`"cell":"C"`, `"cell":"A"`)) is none
  expect json.try_decode<Project>(saved.replace(`"group":[2,`, `"group":[1,`)) is none
}
