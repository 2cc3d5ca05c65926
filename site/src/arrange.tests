import ./helpers { alike, sketch }

fn level(count: Count, wiring: Wiring) -> Level { Level { count, wiring } }

fn built(letters: Str, levels: [Level]) -> Text? {
  sketch((try arranged(alike(letters), levels)).pack)
}

test "levels nest from the inside out, and leave the last cells as spares" {
  expect built("ABCDEFG", [level(2, :parallel), level(3, :series)]) == "([AB][CD][EF])"
  expect built("ABCDEFG", [level(3, :series), level(2, :parallel)]) == "[(ABC)(DEF)]"
  expect built("ABCDEFGH", [level(2, :parallel), level(2, :series), level(2, :parallel)])
    == "[([AB][CD])([EF][GH])]"
  expect built("ABCDE", [level(2, :parallel), level(3, :series)]) is none
}

test "the suggestion fits its tray" {
  size = each(1..60)
  expect size - 4 < cells_needed(suggested(size)) <= size
}

test "the tray's order skips rejects, which stay rejected" {
  screening = Screening { by_hand: Set.of<Text>(["B", "D"]) }
  bench = arranged(alike("ABCDEF"), [level(3, :series)], screening: screening)
    else panic("there are four")
  expect sketch(bench.pack) == "(ACE)" and bench.spares() == ["F"] and bench.rejects() == ["B", "D"]
  expect arranged(alike("ABCDEF"), [level(5, :series)], screening: screening) is none
}
