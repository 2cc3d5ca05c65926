// What becomes of the bench when its tray is replaced. A cell is followed from one tray to the
// next under any spelling of its serial number.
import ./bench { Bench }
import ./cell { Tray }
import ./serials { serial_key }

// Puts a new tray on the bench. A cell that's still listed keeps its place, or stays
// rejected by hand, even if its serial number is spelled another way now.
pub fn use_tray(edit bench: Bench, tray: Tray) {
  claim identical(bench.tray, tray) and bench.screening.bounds == old bench.screening.bounds

  // The harm to rule out: a damaged cell that comes back because it was typed differently.
  claim every before in old bench.screening.by_hand {
    every serial, _ in tray {
      if serial_key(serial) == serial_key(before) { bench.screening.by_hand.has(serial) }
    }
  }

  rejected = Set.of(bench.screening.by_hand.map(serial => serial_key(serial)))
  old_spellings = Map.of(bench.tray.keys(), serial => (serial_key(serial), serial))
  respelled = tray.keys()
    .filter(serial => not bench.tray.has(serial))
    .filter_map(serial => old_spellings.get(serial_key(serial)).map(before => (before, serial)))

  // Both spellings are in the tray for a moment, so that the new one can take the old one's place.
  // Until then they have the old measurements, so that the bounds reject neither or both.
  var both = copy bench.tray
  for (before, serial) in respelled { both[serial] = bench.tray[before] }
  bench.set_tray(both)
  for (before, serial) in respelled { bench.swap(before, serial) }
  bench.set_tray(tray)
  bench.set_rejected(tray.keys().filter(serial => rejected.has(serial_key(serial))), true)
}

// The rejects of `after` that were in the pack `before`, perhaps under another spelling.
pub fn rejected_from_pack(before: Bench, after: Bench) -> List<Text> {
  placed = Set.of(before.pack.serials())
  unlisted = placed.filter(serial => not after.tray.has(serial))
  respelled = Set.of(unlisted.map(serial => serial_key(serial)))
  after.rejects().filter(serial => if before.tray.has(serial) {
    placed.has(serial)
  } else {
    respelled.has(serial_key(serial))
  })
}

// How many cells of `before` aren't in `after`, under any spelling.
pub fn count_leaving(before: Tray, after: Tray) -> Int {
  listed = Set.of(after.keys().map(serial => serial_key(serial)))
  before.count((serial, _) => not listed.has(serial_key(serial)))
}
