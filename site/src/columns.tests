// Each of these reads a whole paste, since what matters of a heading is the cells that come out.
import ./cell { Tray }
import ./helpers { headed, read_as, read_paste, tray_of }
import ./paste { Answer, Defaults, Reading, Voltage, read_tray }

const usual_headings = headed(["Serial", "Capacity", "IR"])

const nominal_headings: List<Text> = [
  "Nominal", "Nominal (V)", "Nominal voltage [datasheet]", "NominalVoltage", "Vnom", "Nom. V",
  "Rated (V)", "Rated voltage", "공칭전압(V)", "정격 전압",
]

const plain_headings: List<Text> = [
  "Voltage", "V", "mV", "Volt", "Cell V", "Cell voltage", "셀전압",
]

const measured_headings: List<Text> = [
  "OCV (V)", "Measured voltage", "End voltage", "Cut-off (V)", "Rated charge voltage", "V max",
  "측정전압", "방전 종지 전압(V)",
]

const never_nominal: List<Text> = measured_headings + ["Nominal current (A)", "Rated power (W)"]

const unclear_headings: List<Text> = [
  "Typical voltage",
  "Voltage drop",
  "Test V",
  "평균 전압",
]

const ratings: List<Text> = ["Rated", "Nom", "Nominal", "정격", "공칭"]

// One cell whose column `nominal` says 3.2 V, and whose column `other` says 2.5.
fn with_voltages(nominal: Text?, other: Text?, is_other_first: Bool) -> Text {
  var extra = List<(Text, Text)>()
  if nominal is some(heading) { extra.push((heading, "3.2 V")) }
  if other is some(heading) { extra.push((heading, "2.5")) }
  if is_other_first { extra.reverse() }
  (headings, values) = (extra.map(pair => pair.0).join(","), extra.map(pair => pair.1).join(","))
  "Serial,Capacity,IR,{headings}\nL,3000,30,{values}"
}

fn read_voltages(nominal: Text?, other: Text?, is_other_first: Bool) -> Reading {
  read_paste(with_voltages(nominal, other, is_other_first))
}

// The ways to write a heading of these two words, either of which may be blank.
fn spellings_of(a: Str, b: Str) -> List<Text> {
  joined = ["", " ", "_", ". "].flat_map(gap => [Text("{a}{gap}{b}".trim()), "{b}{gap}{a}".trim()])
  joined
    + joined.map(heading => heading.lower_ascii())
    + joined.map(heading => heading.upper_ascii())
}

// The ways to head a column with a unit that has these pieces.
fn headings_for(name: Str, pieces: [Str]) -> List<Text> {
  var headings = List<Text>()
  for gap in ["", " ", "-", "_", "·"] {
    unit = pieces.join(gap)
    headings.extend(["{name} ({unit})", "{name}[{unit}]", "{name}_{unit}", "{name}{unit}"])
    headings.push("{name} at 1 A and 50% ({unit})")
  }

  headings
}

test "headings that are missing or ambiguous aren't guessed at" {
  expect read_paste("Serial,Capacity\nA,3000").problems[0]
    .ends_with("none of them is the resistance.")
  expect read_paste("Serial,Capacity,ACIR,DCIR\nA,3000,18,30").problems
    == ["Both “ACIR” and “DCIR” could be the resistance. Rename the one that isn't."]
}

test "a percentage isn't taken for a measurement" {
  expect read_paste("Serial,Capacity (%),IR\nA,95,30").problems[0]
    .ends_with("none of them is the capacity.")
  expect read_paste("Serial,Capacity (%),Capacity,IR,IR %\nA,95,3000,30,120").tray
    == tray_of([("A", 3000, 30, 3600)])
}

// The nominal voltage.

test "a measured voltage isn't taken for the nominal one" {
  reading = read_paste("Serial,OCV (V),Capacity,Capacity (Wh),IR\nA,3.912,3000,11,30")
  expect reading.tray == tray_of([("A", 3000, 30, 3600)])
  expect reading.ignored == ["OCV (V)", "Capacity (Wh)"]
}

test "a tester's end voltage doesn't hide that two cells are rated differently" {
  reading =
    read_paste("Serial,Capacity,IR,End voltage,Rated (V)\nA,3000,30,2.5,3.6\nL,3000,30,2.5,3.2")
  expect reading.tray == tray_of([("A", 3000, 30, 3600), ("L", 3000, 30, 3200)])
}

test "the nominal voltage comes from the column that best says so, whatever is beside it" {
  is_other_first = each(false, true)
  rated = tray_of([("L", 3000, 30, 3200)])
  for nominal in nominal_headings {
    expect read_voltages(nominal, none, is_other_first).tray == rated
    for other in never_nominal + plain_headings + unclear_headings {
      expect read_voltages(nominal, other, is_other_first).tray == rated
      expect read_paste(with_voltages(nominal, other, is_other_first)).asks_about is none
    }
  }
}

test "a heading that only says that it's a rating gives the voltage, however it's written" {
  (rating, is_other_first) = (each(ratings), each(false, true))
  for word in ["", "V", "mV", "(V)", "Volt", "Volts", "Voltage", "Cell", "Cell V", "전압"] {
    for heading in spellings_of(rating, word) {
      for other in [none, some("Voltage"), some("OCV"), some("Rated current")] {
        expect (heading, read_voltages(heading, other, is_other_first).tray)
          == (heading, tray_of([("L", 3000, 30, 3200)]))
      }
    }
  }
}

test "a rating of something else isn't the voltage, and nor is a word that has one inside it" {
  heading =
    each("Rated power (W)", "Rated current", "정격전류", "Generated", "Calibrated", "Anomaly")
  expect read_voltages(none, heading, false).tray == tray_of([("L", 3000, 30, 3600)])
}

test "a rating that says it's of the voltage is read before one that doesn't" {
  expect read_voltages(each("Rated voltage", "Nominal"), "Rated", each(false, true)).tray
    == tray_of([("L", 3000, 30, 3200)])
}

test "alone, a measured voltage is left out, and one that's unclear is asked about" {
  for other in measured_headings {
    expect read_voltages(none, other, false) == Reading {
      tray: tray_of([("L", 3000, 30, 3600)]),
      origins: usual_headings,
      ignored: [other],
      typed_voltages: 1,
    }
  }

  for other in unclear_headings {
    expect read_voltages(none, other, false).problems == [
      "“{other}” may not be the nominal voltage. Rename it “Nominal” if it is, or “Other” if it isn't.",
    ]
  }
}

test "no heading gives the nominal voltage unless it says nominal or rated" {
  words = ["", "Voltage", "V", "(mV)", "volts", "Cell", "in", "셀", "전압", "End", "Test", "Pack"]
  for first in words {
    for second in words {
      for third in words {
        heading = Text("{first} {second} {third}".trim())
        tray = read_voltages(heading, none, false).tray
        expect (heading, tray.all((_, cell) => cell.nominal == 3600)) == (heading, true)
      }
    }
  }
}

test "a voltage that's called nominal is never just left out" {
  heading = each("Nominal voltage (0.2C discharge)", "Nominal charge voltage", "공칭 방전 전압")
  expect read_voltages(heading, none, false).problems.size == 1
  expect read_voltages(heading, "Voltage", false).problems.size == 1
}

// The question about a plain voltage.

test "a plain voltage is asked about, whatever is beside it, and is read as the answer says" {
  is_other_first = each(false, true)
  for heading in plain_headings + ["Voltage (V)", "전압(V)"] {
    for other in [none] + never_nominal.map(each => some(each)) {
      text = with_voltages(heading, other, is_other_first)
      expect read_paste(text).asks_about == heading
      expect read_paste(text) == Reading {
        problems: ["Say whether “{heading}” is nominal or measured."],
        asks_about: heading,
      }

      expect read_as(:nominal, text).tray == tray_of([("L", 3000, 30, 3200)])
      measured = read_as(:measured, text, defaults: Defaults { nominal: 3700 })
      expect measured.tray == tray_of([("L", 3000, 30, 3700)]) and measured.ignored.has(heading)
    }
  }
}

test "a measured column isn't read at all, and no other plain one takes its place" {
  expect read_as(:measured, "Serial,Capacity,IR,V,Voltage\nA,3000,30,3.2,n/a") == Reading {
    tray: tray_of([("A", 3000, 30, 3600)]),
    origins: usual_headings,
    ignored: ["V", "Voltage"],
    typed_voltages: 1,
    asks_about: "Voltage",
  }
}

test "an answer only counts for the heading that was asked about" (voltage: Voltage) {
  for heading in ["Voltage", "Nominal", "OCV", "Test V"] {
    text = with_voltages(heading, none, false)
    expect read_tray(text, Defaults {}, answer: Answer { heading: "V", voltage })
      == read_paste(text)
  }
}

test "nothing is asked of a paste with no headings, or with ones that are refused" {
  text = each("", "V 3000 30 3.2", "Serial,Capacity,V\nA,3000,3.2", "Serial,Capacity,IR,Test V")
  expect read_paste(text).asks_about is none
}

// Rated capacities.

test "a capacity that's called a rating is never read, however it's written" {
  rating = each(ratings + ["Rating", "명목"])
  measured = tray_of([("E", 2950, 30, 3600)])
  for word in [
    "Capacity", "Cap", "mAh", "(Ah)", "Cap (mAh)", "C (mAh)", "Q (Ah)", "CellCapacity",
    "DischargeCapacity", "용량", "방전용량",
  ] {
    for heading in spellings_of(rating, word) {
      alone = read_paste("Serial,{heading},Measured,IR\nE,3000,2950,30")
      expect (heading, alone.tray, alone.problems.map(said => said.contains("measured capacity")))
        == (heading, Tray(), [true])
      for text in [
        "Serial,{heading},Capacity,IR\nE,3000,2950,30",
        "Serial,용량,{heading},{heading},IR\nE,2950,3000,3000,30",
      ] {
        expect (heading, read_paste(text).tray) == (heading, measured)
          and read_paste(text).ignored.has(heading)
      }
    }
  }
}

test "capitals show a rating among any other words" {
  expect read_paste("Serial,MfrRatedTypCapacity,Capacity,IR\nE,3000,2950,30").tray
    == tray_of([("E", 2950, 30, 3600)])
}

test "a capacity isn't called a rating by a word that has one inside it" {
  heading = each("Integrated capacity", "CalibratedCapacity", "OPERATING CAPACITY", "Binomial mAh")
  expect read_paste("Serial,{heading},IR\nE,2950,30").tray == tray_of([("E", 2950, 30, 3600)])
}

// Units.

test "a heading's unit is read as it's meant, though it's written in pieces" {
  expect read_paste("Serial,Capacity (A·h),IR (milli-ohm)\nA,3,30").tray
    == tray_of([("A", 3000, 30, 3600)])
}

test "a heading's unit is read at its true size, or else refused" {
  // The defaults would hide a unit that's dropped, if they weren't each tried.
  defaults = each(Defaults {}, Defaults { capacity: :amp_hours, resistance: :ohms })
  ohms: List<(List<Str>, Int?)> = [
    (["Ω"], 2_000_000), (["Ohms"], 2_000_000), (["옴"], 2_000_000), (["m", "Ω"], 2000),
    (["milli", "ohm"], 2000), (["밀리", "옴"], 2000), (["㏁"], 2000), (["ｍ", "Ω"], 2000),
    (["k", "Ω"], none), (["kilo", "ohm"], none), (["㏀"], none), (["m", "A", "h"], none),
  ]
  for (pieces, microohms) in ohms {
    for heading in headings_for("Resistance", pieces) + headings_for("내부저항", pieces) {
      reading = read_tray("Serial\tAh\t{heading}\nA\t2\t2", defaults)
      expect (heading, reading.tray.get("A").map(cell => Int(cell.resistance)))
        == (heading, microohms)
      expect reading.problems.is_empty() == (microohms is not none)
    }
  }

  amp_hours: List<(List<Str>, Int?)> = [
    (["A", "h"], 2_000_000), (["A", "hr"], 2_000_000), (["amp", "hours"], 2_000_000),
    (["Ａ", "ｈ"], 2_000_000), (["mA", "h"], 2000), (["m", "A", "h"], 2000), (["㎃", "h"], 2000),
    (["milli", "amp", "hour"], 2000), (["µA", "h"], none), (["k", "Ah"], none), (["Ω"], none),
  ]
  for (pieces, microamp_hours) in amp_hours {
    for heading in headings_for("Capacity", pieces) + headings_for("방전용량", pieces) {
      reading = read_tray("Serial\t{heading}\tmΩ\nA\t2\t2", defaults)
      expect (heading, reading.tray.get("A").map(cell => Int(cell.capacity)))
        == (heading, microamp_hours)
      expect reading.problems.is_empty() == (microamp_hours is not none)
    }
  }
}
