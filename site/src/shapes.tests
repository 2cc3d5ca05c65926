import ./arrange { in_parallel, in_series }
import ./helpers { pack_of }

fn shape_of(sketch: Str) -> Shape? { of_part(:group(pack_of(sketch))) }

test "a count of 1, or a level that's wired like the one before, makes no new level" {
  levels = [
    in_series(2), in_parallel(1), in_series(3), in_parallel(2), in_parallel(2), in_series(1),
  ]
  expect of_recipe(levels) == [in_series(6), in_parallel(4)]
  expect of_recipe([in_series(1)]).is_empty()
}

test "a pack has a recipe's shape however it's nested, unless its branches differ" {
  for sketch in ["[(ABC)(DEF)]", "([(A(BC))([D]EF)])"] {
    expect shape_of(sketch) == of_recipe([in_series(3), in_parallel(2)])
  }

  expect shape_of("[(AB)(C[DE])]") is none
}

test "strings in parallel are found at any depth" {
  has_strings = ["(A)", "(AB)", "([AB][CD])", "[AB]", "[(AB)(CD)]", "([(AB)(CD)][(EF)(GH)])"].map(
    sketch => has_strings_in_parallel(shape_of(sketch) else panic("a recipe builds it"))
  )

  expect has_strings == [false, false, false, true, true, true]
}
