import ./helpers { alike, bench_of }

test "a project reads back, unless its text has been changed to repeat a cell or a group" {
  project = Project {
    bench: bench_of(alike("ABC"), "([AB]C)"),
    conditions: Conditions { load: 2.5 },
  }

  saved = json.encode_deep(project)
  expect json.try_decode<Project>(saved) == project
  expect json.try_decode<Project>(saved.replace(`"cell":"C"`, `"cell":"A"`)) is none
  expect json.try_decode<Project>(saved.replace(`"number":2`, `"number":1`)) is none
}
