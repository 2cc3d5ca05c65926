// Makes sense of a spreadsheet's headings and units, in English or Korean.
import unicode

pub table Field | label: Str {
  serial        | "serial number"
  capacity      | "capacity"
  resistance    | "resistance"
  nominal       | "nominal voltage"
}

// `scale` converts a number in this unit to the whole number that a Cell keeps.
pub table Unit   | field: Field | symbol: Str | scale: F64 | spellings: Str {
  milliamp_hours | :capacity    | "mAh"       | 1e3        | "mah ㎃h mahr milliamphour milliamphours"
  amp_hours      | :capacity    | "Ah"        | 1e6        | "ah ahr amphour amphours"
  microohms      | :resistance  | "µΩ"        | 1.0        | "μω uω μohm uohm uohms microohm microohms 마이크로옴"
  milliohms      | :resistance  | "mΩ"        | 1e3        | "mω mohm mohms milliohm milliohms 밀리옴"
  ohms           | :resistance  | "Ω"         | 1e6        | "ω ohm ohms 옴"
  millivolts     | :nominal     | "mV"        | 1.0        | "mv ㎷"
  volts          | :nominal     | "V"         | 1e3        | "v volt volts"
}

// Where a field is in each row, and the unit that its heading gives, if any.
pub data Column { index: Size, unit: Unit? = none }

// A guess at any of these headings could silently give the wrong measurements.
pub type Doubt =
  | ambiguous(field: Field, first: Text, second: Text)
  | rated_capacity(heading: Text)
  | unclear_voltage(heading: Text)
  | unknown_unit(field: Field, heading: Text)

pub fn Doubt.message(self) -> Text {
  match self {
    :ambiguous(field, first, second) =>
      "Both “{first}” and “{second}” could be the {field.label}. Rename the one that isn't."
    :rated_capacity(heading) => "“{heading}” is a rating, and the measured capacity is needed. Head its column “Measured capacity”."
    :unclear_voltage(heading) => "“{heading}” may not be the nominal voltage. Rename it “Nominal” if it is, or “Other” if it isn't."
    :unknown_unit(field, heading) => {
      symbols = Unit.all.filter(unit => unit.field == field).map(unit => unit.symbol)
      "The unit in “{heading}” isn't understood. Give the {field.label} in {symbols.join(" or ")}."
    }
  }
}

// A heading that has one of `words`, and one of `beside` if there are any, is a clue to `field`.
// If the clue `is_bare`, the heading has to be too. The first clue that fits a heading says what it
// is, and the heading with the earliest clue gets the field.
data Clue { field: Field, words: Text, beside: Text = "", is_bare: Bool = false }

const nominal_words = "nominal vnom 공칭"
const rated_words = "rated nom 정격"
const voltage_words = "voltage volt volts 전압"
const volt_symbols = "v mv"
const any_voltage = "{voltage_words} {volt_symbols}"

const clues: List<Clue> = [
  Clue { field: :capacity, words: "capacity cap mah ah 용량" },
  Clue { field: :resistance, words: "resistance res ir dcir acir dcr acr esr r mω mohm 저항" },
  Clue { field: :nominal, words: nominal_words },
  Clue { field: :nominal, words: rated_words, beside: any_voltage },
  Clue { field: :nominal, words: rated_words, is_bare: true },
  Clue { field: :nominal, words: voltage_words },
  Clue { field: :serial, words: "serial sn barcode 시리얼 일련 바코드" },
  Clue { field: :nominal, words: volt_symbols },
  Clue { field: :serial, words: "id cell name s 셀" },
]

// A heading with one of these is something else, such as an open-circuit voltage or an energy.
const other_words = "ocv open wh kwh mwh 개방"

// These only rule out the nominal voltage, since a capacity may well be a measured one.
const not_nominal_words =
  "measured start end cut cutoff charge min max current 측정 종지 종료 충전 방전 전류"

// These are often run together with the next word, as in 공칭전압 or CapacityAh.
const stems = "capacity resistance nominal voltage 용량 저항 공칭 정격 전압"

// "Rated" and "nom" can't be stems, since "calibrated" and "anomaly" have them too. So they're only
// parted from these, as in Vrated. Each comes before any that it begins with.
const joined_to_ratings = "volts volt v mv cell discharge charge cap c q mah ah"

// The pieces that a unit may be written in, as in "m Ω" or "A·h", and the ways that one can end.
const unit_prefixes = "m milli 밀리 μ u micro 마이크로 k kilo 킬로"
const amp_words = "a ma μa ua ka amp ampere milliamp"
const hour_words = "h hr hour hours"
const unit_endings = "ah ahr hour hours ω ohm ohms 옴"

pub fn Unit.named(word: Str) -> Unit? {
  spelling = unicode.name_key(word)
  Unit.all.first_where(unit => is_among(spelling, unit.spellings))
}

// The columns of a table that has no headings.
pub fn in_usual_order() -> Map<Field, Column> {
  Map.of(Field.all, field => (field, Column { index: Int(field) }))
}

pub fn from_headings(headings: [Text]) -> Map<Field, Column> {
  // The harm to rule out: a datasheet's capacity making uneven cells look alike.
  claim if succeeds and result.get(:capacity) is some(column) {
    headings.get(column.index) is some(heading) and not says_nominal_or_rated(heading)
  }

  fits = headings.map(heading => if is_rated_capacity(heading) { none } else { clue_for(heading) })
  var found = Map<Field, Column>()
  for rank, clue in clues {
    if found.has(clue.field) { continue }
    index = fits.find(rank) else continue
    if fits[index + 1..].find(rank) is some(further) {
      fail Doubt.ambiguous(clue.field, headings[index], headings[index + 1 + further])
    }

    if clue.field == :nominal and not may_be_nominal(headings[index]) {
      fail Doubt.unclear_voltage(headings[index])
    }

    unit = if clue.field == :serial { none } else { unit_in(headings[index], clue.field) }
    found[clue.field] = Column { index, unit }
  }

  if not found.has(:capacity) and headings.first_where(is_rated_capacity) is some(heading) {
    fail Doubt.rated_capacity(heading)
  }

  found
}

fn is_rated_capacity(heading: Text) -> Bool {
  rank = clue_for(heading) else return false

  // "Rating" has to be a word by itself, since "operating" has it too.
  clues[rank].field == :capacity
    and (says_nominal_or_rated(heading)
      or mentions(heading, "명목")
      or words_in(heading).has("rating"))
}

// A unit that's passed over would leave the column out by a thousand times, so it's refused.
fn unit_in(heading: Str, field: Field) -> Unit? {
  var found: Unit? = none
  for word in with_units_joined(words_in(heading)) {
    if Unit.named(word) is some(unit) and unit.field == field and (found else unit) == unit {
      found = unit
    } else if is_like_a_unit(word) {
      fail Doubt.unknown_unit(field, heading)
    }
  }

  found
}

// It works from the right, so that "m A h" becomes "m ah" and then "mah".
fn with_units_joined(words: [Text]) -> List<Text> {
  var joined = List<Text>()
  for word in reverse words {
    if joined.first() is some(next) and are_one_unit(word, next) {
      joined[0] = "{word}{next}"
    } else {
      joined.insert(0, word)
    }
  }

  joined
}

fn are_one_unit(word: Str, next: Str) -> Bool {
  (is_among(word, unit_prefixes) and is_like_a_unit(next))
    or (is_among(word, amp_words) and is_among(next, hour_words))
}

fn is_like_a_unit(word: Str) -> Bool {
  not is_among(word, hour_words) and unit_endings.words().any(ending => word.ends_with(ending))
}

fn clue_for(heading: Str) -> Size? {
  // With a number, a percent sign says how it was measured, as in "DCIR at 50%".
  is_percentage = heading.has('%') and not heading.bytes.any(byte => byte.is_digit())
  if is_percentage or mentions(heading, other_words) { return none }
  rank = try clues.find_where(
    clue => mentions(heading, clue.words)
      and (clue.beside.is_empty() or mentions(heading, clue.beside))
      and (not clue.is_bare or is_bare(heading))
  )

  // One that says both, such as "Nominal discharge voltage", is kept so that it's asked about.
  says_nominal_voltage = mentions(heading, nominal_words) and mentions(heading, any_voltage)
  is_ruled_out = mentions(heading, not_nominal_words) and not says_nominal_voltage
  if clues[rank].field == :nominal and is_ruled_out { none } else { rank }
}

pub fn says_nominal_or_rated(heading: Str) -> Bool {
  mentions(heading, "{nominal_words} {rated_words}")
}

// The wrong voltage would let unlike cells pass in parallel. So a heading has to call it a rating,
// or else say nothing that makes it some other voltage, in which case the person is asked.
fn may_be_nominal(heading: Str) -> Bool {
  if mentions(heading, not_nominal_words) { return false }
  (says_nominal_or_rated(heading) and mentions(heading, any_voltage)) or is_bare(heading)
}

// Whether a heading speaks of nothing but a cell's rating or its voltage.
fn is_bare(heading: Str) -> Bool {
  words_in(heading)
    .all(word => is_among(word, "{nominal_words} {rated_words} {any_voltage} cell in 셀"))
}

fn is_among(word: Str, words: Str) -> Bool { words.words().any(each => each == word) }

// Korean joins its words, as in 내부저항, and so do names such as SerialNo. So a word of six bytes
// or more, which is two Korean syllables, may be part of a longer one.
fn mentions(heading: Str, words: Str) -> Bool {
  own = words_in(heading)
  words.words()
    .any(word => own.any(each => each == word or (word.size >= 6 and each.contains(word))))
}

// A word ends at anything but a letter, around a stem or a capitalized "Rated", and where Korean
// meets another script, as in 용량Ah.
fn words_in(heading: Str) -> List<Text> {
  var spaced = "", was_korean = false
  for letter in unicode.name_key(unicode.nfkc(heading).replace("Rated", " Rated ")).chars {
    is_korean = letter is '가'..='힣'
    if is_korean != was_korean { spaced.push(' ') }
    spaced.push_char(if unicode.is_letter(letter) { letter } else { ' ' })
    was_korean = is_korean
  }

  for stem in stems.words() { spaced = spaced.replace(stem, " {stem} ") }
  spaced.words().list().flat_map(word => parted_at_rating(word) else [Text(word)])
}

// The words that a rating is run together with, unless there's anything else among them.
fn parted_at_rating(word: Str) -> List<Text>? {
  if is_among(word, nominal_words) { return none }
  ratings = "{rated_words} rating"
  known = "{ratings} {joined_to_ratings}"
  var pieces = List<Text>(), rest = word
  while not rest.is_empty() {
    piece = try known.words().first_where(each => rest.starts_with(each))
    pieces.push(piece)
    rest = rest[piece.size..]
  }

  if pieces.any(piece => is_among(piece, ratings)) { pieces } else { none }
}
