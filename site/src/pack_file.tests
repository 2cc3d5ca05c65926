import random
import ./helpers {
  alike, any_circuit, bench_of, bounds_of, long_string, read_paste, tray_of, uneven,
}
import ./paste

// D is a spare, and the tray isn't in the order of its serial numbers or of the pack.
fn sample() -> Project {
  var tray = tray_of([("D", 2500, 40, 3200), ("A", 2000, 20, 3600), ("C", 6000, 10, 3600)])
  tray["B"] = Cell { capacity: 4_910_500, resistance: 17_881, nominal: 3600 }
  Project {
    bench: bench_of(tray, "(C[BA])"),
    conditions: Conditions { load: 2.5, limit: 10, curve: :straight },
  }
}

// People keep such files, so this one has to go on opening whatever is written later.
const sample_file = `
  {
    "format": "Cells in Series and Parallel",
    "load": 2.5,
    "limit": 10,
    "curve": "straight",
    "tray": [
      {"serial": "D", "mAh": 2500.000, "milliohms": 40.000, "nominal_volts": 3.200},
      {"serial": "A", "mAh": 2000.000, "milliohms": 20.000, "nominal_volts": 3.600},
      {"serial": "C", "mAh": 6000.000, "milliohms": 10.000, "nominal_volts": 3.600},
      {"serial": "B", "mAh": 4910.500, "milliohms": 17.881, "nominal_volts": 3.600}
    ],
    "outline": [
      {"cell": "C"}, {"cell": "B"}, {"cell": "A"},
      {"group": [2, "parallel", 2]}, {"group": [1, "series", 2]}
    ]
  }
  `

test "a file has the tray in its order, the outline and the conditions" {
  expect json.parse(write(sample())).json() == json.parse(sample_file).json()
}

fn reason_for(file: [u8]) -> Text {
  _ = read(file) catch refusal { return refusal.reason }
  "It opens."
}

fn comes_back(project: Project) -> Bool { read(write(project)).is_same(project) }

test "a file opens as it was, even after an editor has added its mark and its line endings" {
  expect read(sample_file).is_same(sample())
  expect read("\u{feff}{write(sample()).replace("\n", "\r\n")}").is_same(sample())
}

test "any pack comes back exactly" (seed: u32, conditions: Conditions) {
  expect comes_back(Project { bench: any_circuit(seed).bench, conditions })
}

test "any tray comes back exactly" (cells: List<(Text, Cell)>, conditions: Conditions) {
  var tray = alike("A")
  for index, (name, cell) in cells { tray["{name}/{index}"] = cell }
  var bench = Bench(tray)
  for serial in reverse tray.keys()[tray.size / 2..] { bench.place(serial, 1) }
  expect comes_back(Project { bench, conditions })
}

test "any bounds and rejections come back exactly" (seed: u32, bounds: Bounds, picks: List<u8>) {
  var bench = any_circuit(seed).bench
  bench.set_bounds(bounds)
  for pick in picks { bench.set_rejected(["K{pick % 8}"], true) }
  expect comes_back(Project { ..sample(), bench })
}

test "a file from before there were rejects opens with none" {
  expect read(sample_file).bench.screening == Screening {}
}

test "a file is refused if it places a reject, rejects an unknown cell or has a bad bound" {
  var bench = uneven()
  bench.set_bounds(bounds_of(2000, 80))
  bench.set_rejected(["D"], true)
  file = json.encode(contents_of(Project { ..sample(), bench }))
  (least, most) = (`"least_mAh":2000.000`, `"most_milliohms":80.000`)
  (before, after, reason) = each(
    (`{"cell":"A"}`, `{"cell":"D"}`, "It places “D”, which is rejected (by hand)."),
    (most, `"most_milliohms":79`, "It places “B”, which is rejected (over 79 mΩ)."),
    (least, `"least_mAh":2000.001`, "It places “A”, which is rejected (under 2000.001 mAh)."),
    (`["D"]`, `["D","Z"]`, "It rejects “Z”, which isn't in its tray."),
    (`["D"]`, `["a"]`, "It rejects “a”, which isn't in its tray."),
    (`["D"]`, `"D"`, "It's damaged at line 1, where “rejected_by_hand” isn't understood."),
    (least, `"least_mAh":0`, wording.least_capacity_rule),
    (least, `"least_mAh":"lots"`, wording.least_capacity_rule),
    (most, `"most_milliohms":100000.001`, wording.most_resistance_rule),
    (most, `"most_milliohms":1e99`, wording.most_resistance_rule),
    (most, `"most_milliohms":100000`, "It opens."),
  )

  expect file.contains(before) and reason_for(file.replace(before, after)) == reason
}

fn nested(levels: Int) -> Text { "{"(".repeat(levels)}A{")".repeat(levels)}" }

fn laid_out(sketch: Str) -> Project {
  Project { ..sample(), bench: bench_of(sample().bench.tray, sketch) }
}

test "a pack that's refused or unfinished comes back exactly" {
  expect comes_back(laid_out(each("()", "[AD]", "([]([A]B)())")))
}

test "each bad edit is refused with its reason" {
  (before, after, reason) = each(
    (`{"cell": "B"}`, `{"cell": "A"}`, "It places “A” twice."),
    (`{"cell": "B"}`, `{"cell": "E"}`, "It places “E”, which isn't in its tray."),
    (`{"cell": "B"}`, `{"cell": "a"}`, "It places “a”, which isn't in its tray."),
    (`{"cell": "B"}, `, "", "Its outline doesn't make up one pack."),
    (`[2, "parallel"`, `[1, "parallel"`, "Two of its groups have the same number."),
    (`"D"`, `"a"`, "Its tray lists one cell twice, as “a” and “A”."),
    (`"D"`, `"A"`, "Its tray lists one cell twice, as “A” and “A”."),
    (`"D"`, `" Ａ\u200b"`, "Its tray lists one cell twice, as “ Ａ\u{200b}” and “A”."),
    (`"D"`, `" \u3164"`, "Cell 1 of its tray has no serial number."),
    ("2500.000", "0.999", "For “D”, the capacity has to be from 1 mAh to 2,000 Ah."),
    ("40.000", "-40", "For “D”, the resistance has to be from 0.01 mΩ to 100 Ω."),
    ("3.200", "100.001", "For “D”, the nominal voltage has to be from 0.5 V to 100 V."),
    ("2.5,", "0,", "The load has to be from 0.01 to 10,000 A."),
    ("2.5,", `"NaN",`, "The load has to be from 0.01 to 10,000 A."),
    (`"limit": 10`, `"limit": 95`, "The limit has to be a whole number from 0 to 90."),
    (`"limit": 10`, `"limit": 2.5`, "The limit has to be a whole number from 0 to 90."),
    (`"limit": 10,`, "", "It has no “limit”."),
    (`"limit"`, `"limt"`, "It's damaged at line 4, where “limt” isn't understood."),
    (`"limit": 10,`, `"limit": 10, "limit": 11,`, "It's damaged at line 4."),
    ("straight", "curvy", "It's damaged at line 5, where “curve” isn't understood."),
    ("2500.000", `"lots"`, "It's damaged at line 7, where “tray[0].mAh” isn't understood."),
    (`"D"`, `"D`, "It's damaged at line 7."),
    ("]\n}", "]\n}x", "It's damaged at line 16."),
  )

  expect reason_for(sample_file.replace(before, after)) == reason
}

test "a file that's cut short anywhere is refused, even in the middle of a letter" {
  file = write(sample()).replace(`"D"`, `"셀\"4"`).trim().bytes.list()
  named_by = (file.find_bytes(`",`) else panic("the format comes first")) + 1
  expect reason_for(file) == "It opens."
  for size in 0..file.size {
    expect (size, reason_for(file[..size]))
      == (size, if size < named_by { not_a_pack } else { "It's cut short." })
  }
}

test "a file of another kind isn't taken for a pack" {
  file = each(
    "Serial,Position\r\nA,S1\r\n",
    "[]",
    json.encode(sample()),
    sample_file.replace("Cells in", "Bells in"),
  )

  expect reason_for(file) == not_a_pack
}

test "a file holds from one cell to a thousand" {
  for (size, reason) in [
    (0, "Its tray has no cells."),
    (1, "It opens."),
    (1000, "It opens."),
    (1001, "It has 1,001 cells, and a tray holds up to 1,000."),
  ] {
    bench = if size == 0 { Bench(Tray()) } else { long_string(size).bench }
    expect reason_for(write(Project { ..sample(), bench })) == reason
  }
}

test "a pack that's too deep to draw is refused, however deep it is" {
  expect comes_back(laid_out(nested(100)))
  var contents = contents_of(laid_out("(A)"))
  for number in 2..=each(101, 100_000) { contents.outline.push(:group(number, :series, 1)) }
  expect reason_for(json.encode(contents))
    == "Its groups are nested over 100 deep, which is too deep to draw safely."
}

test "groups can be added to a pack, whatever number a file gives its own" {
  for outer in [Int.min_value(), -1, 0, 3, Int.max_value() - 1, Int.max_value()] {
    var project = read(sample_file.replace(`[1, "series"`, "[{outer}, \"series\""))
    for _ in 0..2 { expect project.bench.add_group(outer) is not none }
    expect comes_back(project)
  }
}

test "whatever damage a file opens with, a paste would take its tray" (seed: u32) {
  var file = write(sample()).into_bytes(), rng = random.new(seed)
  marks = `AaBCD019-e. ",:[]{}\`
  for _ in 0..=rng.below(2) { file[rng.below(file.size)] = marks[rng.below(marks.size)] }
  opened = read(file) catch _ { return }
  pasted = read_paste(paste.write_tray(opened.bench.tray))
  expect pasted.problems == [] and pasted.tray.values() == opened.bench.tray.values()
  expect comes_back(opened)
}
