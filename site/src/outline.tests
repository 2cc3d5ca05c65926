import ./helpers { alike, bench_of, sketch }

fn dropped(id: Str, parent: Text?, before: Text?) -> Text? {
  var bench = bench_of(alike("ABCD"), "([AB]C)")
  if drop(edit bench, Move { id, parent, before }) { sketch(bench.pack) } else { none }
}

test "a row lands where it's dropped" {
  expect dropped("cell D", "group 2", "cell B") == "([ADB]C)"
  expect dropped("cell C", "group 1", "group 2") == "(C[AB])"
  expect dropped("group 2", spares_row, none) == "(C)"
}

test "the pack and the spares stay where they are, and nothing goes beside them" {
  expect dropped("group 1", spares_row, none) is none
    and dropped(spares_row, "group 1", none) is none
  expect dropped("cell A", none, spares_row) is none
}

test "a spare that's dropped where it can't go stays a spare" {
  var bench = bench_of(alike("ABCD"), "([AB]C)")
  expect not drop(edit bench, Move { id: "cell D", parent: "group 2", before: "cell C" })
  expect sketch(bench.pack) == "([AB]C)"
}

test "a reject can't be dropped anywhere, and nothing can be dropped among the rejects" {
  var bench = bench_of(alike("ABCD"), "([AB]C)")
  bench.set_rejected(["D"], true)
  (id, parent) = each(
    ("cell D", "group 2"),
    ("cell D", spares_row),
    ("cell A", rejects_row),
    ("cell A", "cell D"),
  )
  expect not drop(edit bench, Move { id, parent, before: none })
  expect locked_rows(items(bench)) == [rejects_row, "cell D", "by hand: D"]
}
