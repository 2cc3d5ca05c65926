import ./helpers { alike, sketch }

fn built(letters: Str, levels: [Level]) -> Text? {
  sketch((try arranged(alike(letters), levels)).pack)
}

test "levels nest from the inside out, and leave the last cells as spares" {
  expect built("ABCDEFG", [in_parallel(2), in_series(3)]) == "([AB][CD][EF])"
  expect built("ABCDEFG", [in_series(3), in_parallel(2)]) == "[(ABC)(DEF)]"
  expect built("ABCDEFGH", [in_parallel(2), in_series(2), in_parallel(2)])
    == "[([AB][CD])([EF][GH])]"
  expect built("ABCDE", [in_parallel(2), in_series(3)]) is none
}

test "the suggestion fits its tray" {
  size = each(1..60)
  expect size - 4 < cells_needed(suggested(size)) <= size
}

test "the tray's order skips rejects, which stay rejected" {
  screening = Screening { by_hand: Set.of<Text>(["B", "D"]) }
  bench =
    arranged(alike("ABCDEF"), [in_series(3)], screening: screening) else panic("there are four")
  expect sketch(bench.pack) == "(ACE)" and bench.spares() == ["F"] and bench.rejects() == ["B", "D"]
  expect arranged(alike("ABCDEF"), [in_series(5)], screening: screening) is none
}
