import random
import ./helpers { any_circuit, bounds_of, read_paste, sketch, uneven }

test "each cell that's still listed keeps its place, however it's spelled now" (seed: u32) {
  var bench = copy any_circuit(seed).bench, rng = random.new(seed), tray = Tray()
  var kept = List<Text>()
  for serial, cell in bench.tray {
    if not kept.is_empty() and rng.below(4) == 0 { continue }
    kept.push(serial)
    tray[serial.replace("K", ["K", "k", "Ｋ", "K\u{200b}"][rng.below(4)])] = cell
  }

  expected = sketch(bench.pack.with_only(kept))
  use_tray(edit bench, tray)
  expect sketch(bench.pack).replace("k", "K").replace("Ｋ", "K").replace("\u{200b}", "") == expected
}

test "a cell that's spelled another way is judged by its new measurements, and stays rejected by hand" {
  var bench = uneven()
  bench.set_bounds(bounds_of(none, 80))
  bench.set_rejected(["D"], true)
  use_tray(edit bench, read_paste("a 2000 20\nb 3000 81\nd 2500 40").tray)
  expect sketch(bench.pack) == "([a])" and bench.rejects() == ["b", "d"]
  use_tray(edit bench, read_paste("A 2000 81\nB 3000 80").tray)
  expect sketch(bench.pack) == "([])" and bench.rejects() == ["A"] and bench.spares() == ["B"]
  use_tray(edit bench, uneven().tray)
  expect bench.rejects() == []
}
