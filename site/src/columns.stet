// Chooses a column for each field by what the headings mean, and finds the unit that each gives.
import unicode
import ./heading { Clue, Field, Heading, Words, is_among, says_nominal_or_rated }

// `scale` converts a number in this unit to the whole number that a Cell keeps.
pub table Unit   | field: Field | symbol: Str | scale: F64 | spellings: Str {
  milliamp_hours | :capacity    | "mAh"       | 1e3        | "mah ㎃h mahr milliamphour milliamphours"
  amp_hours      | :capacity    | "Ah"        | 1e6        | "ah ahr amphour amphours"
  microohms      | :resistance  | "µΩ"        | 1.0        | "μω uω μohm uohm uohms microohm microohms 마이크로옴"
  milliohms      | :resistance  | "mΩ"        | 1e3        | "mω mohm mohms milliohm milliohms 밀리옴"
  ohms           | :resistance  | "Ω"         | 1e6        | "ω ohm ohms 옴"
  millivolts     | :nominal     | "mV"        | 1.0        | "mv ㎷"
  volts          | :nominal     | "V"         | 1e3        | "v volt volts"
}

// Where a field is in each line, and the unit that its heading gives, if any. A column that
// `needs_answer` isn't to be read until the person has said that it's nominal.
pub data Column { index: Size, unit: Unit? = none, needs_answer: Bool = false }

// A guess at any of these headings could silently give the wrong measurements.
pub type Doubt =
  | ambiguous(field: Field, first: Text, second: Text)
  | rated_capacity(heading: Text)
  | unclear_voltage(heading: Text)
  | unknown_unit(field: Field, heading: Text)

pub fn Doubt.message(self) -> Text {
  match self {
    :ambiguous(field, first, second) =>
      "Both “{first}” and “{second}” could be the {field.label}. Rename the one that isn't."
    :rated_capacity(heading) => "“{heading}” is a rating, and the measured capacity is needed. Head its column “Measured capacity”."
    :unclear_voltage(heading) => "“{heading}” may not be the nominal voltage. Rename it “Nominal” if it is, or “Other” if it isn't."
    :unknown_unit(field, heading) => {
      symbols = Unit.all.filter(unit => unit.field == field).map(unit => unit.symbol)
      "The unit in “{heading}” isn't understood. Give the {field.label} in {symbols.join(" or ")}."
    }
  }
}

// The pieces that a unit may be written in, as in "m Ω" or "A·h", and the ways that one can end.
const unit_prefixes = "m milli 밀리 μ u micro 마이크로 k kilo 킬로"
const amp_words = "a ma μa ua ka amp ampere milliamp"
const hour_words = "h hr hour hours"
const unit_endings = "ah ahr hour hours ω ohm ohms 옴"

pub fn Unit.named(word: Str) -> Unit? {
  spelling = unicode.name_key(word)
  Unit.all.first_where(unit => is_among(spelling, unit.spellings))
}

// The columns of a table that has no headings.
pub fn in_usual_order() -> Map<Field, Column> {
  Map.of(Field.all, field => (field, Column { index: Int(field) }))
}

pub fn from_headings(texts: [Text]) -> Map<Field, Column> {
  // The harm to rule out: a datasheet's capacity making uneven cells look alike.
  claim if succeeds and result.get(:capacity) is some(column) {
    texts.get(column.index) is some(text) and not says_nominal_or_rated(text)
  }

  claim if succeeds and result.get(:nominal) is some(column) {
    texts.get(column.index) is some(text) and (column.needs_answer or says_nominal_or_rated(text))
  }

  headings = texts.map(text => Heading.of(text))
  clues = headings.map(heading => heading.clue)
  var found = Map<Field, Column>()
  for clue in Clue.all {
    if found.has(clue.field) { continue }
    index = clues.find(clue) else continue
    if clues[index + 1..].find(clue) is some(further) {
      fail Doubt.ambiguous(clue.field, texts[index], texts[index + 1 + further])
    }

    meaning = headings[index].meaning
    if meaning == :unclear_voltage { fail Doubt.unclear_voltage(texts[index]) }
    unit = if meaning == :serial { none } else { unit_in(texts[index], clue.field) }
    found[clue.field] = Column { index, unit, needs_answer: meaning == :plain_voltage }
  }

  rated = headings.find_where(heading => heading.meaning == :rated_capacity)
  if not found.has(:capacity) and rated is some(index) { fail Doubt.rated_capacity(texts[index]) }
  found
}

// A unit that's passed over would leave the column out by a thousand times, so it's refused.
fn unit_in(heading: Str, field: Field) -> Unit? {
  var found: Unit? = none
  for word in with_units_joined(Words.of(heading).all) {
    if Unit.named(word) is some(unit) and unit.field == field and (found else unit) == unit {
      found = unit
    } else if is_like_a_unit(word) {
      fail Doubt.unknown_unit(field, heading)
    }
  }

  found
}

// It works from the right, so that "m A h" becomes "m ah" and then "mah".
fn with_units_joined(words: [Text]) -> List<Text> {
  var joined = List<Text>()
  for word in reverse words {
    if joined.first() is some(next) and are_one_unit(word, next) {
      joined[0] = "{word}{next}"
    } else {
      joined.insert(0, word)
    }
  }

  joined
}

fn are_one_unit(word: Str, next: Str) -> Bool {
  (is_among(word, unit_prefixes) and is_like_a_unit(next))
    or (is_among(word, amp_words) and is_among(next, hour_words))
}

fn is_like_a_unit(word: Str) -> Bool {
  not is_among(word, hour_words) and unit_endings.words().any(ending => word.ends_with(ending))
}
