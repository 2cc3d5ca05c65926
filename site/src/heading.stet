// Says what one heading of a spreadsheet is, in English or Korean. `Heading.of` decides, from the
// three tables here: the words for a rating, the clues to a field, and the kinds of voltage.
import unicode

pub table Field | label: Str {
  serial        | "serial number"
  capacity      | "capacity"
  resistance    | "resistance"
  nominal       | "nominal voltage"
}

// What a heading is, and so what becomes of its column.
pub type Meaning =
  | serial
  | capacity
  | rated_capacity  // It's never read, since it would make uneven cells look alike.
  | resistance
  | nominal_voltage  // It's read.
  | plain_voltage    // It's asked about, since a tester heads a measured voltage like this too.
  | unclear_voltage  // It's refused, since the wrong one would let unlike cells pass in parallel.
  | other            // It's ignored.

// A heading only has a `clue` if its column is a candidate for that clue's field.
pub data Heading { meaning: Meaning, clue: Clue? = none }

pub fn Heading.of(text: Str) -> Heading {
  words = Words.of(text)

  // With a number, a percent sign says how it was measured, as in "DCIR at 50%".
  is_percentage = text.has('%') and not text.bytes.any(byte => byte.is_digit())
  if is_percentage or words.mention(other_words) { return Heading { meaning: :other } }
  clue = Clue.all.first_where(each => words.fit(each)) else return Heading { meaning: :other }
  meaning: Meaning = match clue.field {
    :serial => :serial
    :capacity => if words.rating() is none { :capacity } else { :rated_capacity }
    :resistance => :resistance
    :nominal => kind_of_voltage(words.rating(), words.name_voltage(), words.remainder())
  }

  Heading { meaning, clue: if meaning is :rated_capacity | :other { none } else { clue } }
}

// A heading with one of these is something else, such as an open-circuit voltage or an energy.
const other_words = "ocv open wh kwh mwh 개방"

// Ratings.

// Any rating rules out a capacity, and the first two kinds also vouch for a voltage.
type Rating = nominal | rated | of_capacity

// Where a word for a rating is found, besides standing alone.
type Reach =
  | nowhere_else
  | cut_out_of_any_word
  | inside_any_word       // The longer word stays whole.
  | cut_from_known_words  // "Calibrated", "anomaly" and "operating" aren't ratings.

// If it's written as `capitalized`, that shows where it begins, so it's cut out of any word.
data RatingWord { word: Text, rating: Rating, reach: Reach, capitalized: Text? = none }

// The first that a heading has is the one that counts.
const rating_words: List<RatingWord> = [
  RatingWord { word: "nominal", rating: :nominal, reach: :cut_out_of_any_word },
  RatingWord { word: "공칭", rating: :nominal, reach: :cut_out_of_any_word },
  RatingWord { word: "vnom", rating: :nominal, reach: :nowhere_else },
  RatingWord { word: "rated", rating: :rated, reach: :cut_from_known_words, capitalized: "Rated" },
  RatingWord { word: "nom", rating: :rated, reach: :cut_from_known_words },
  RatingWord { word: "정격", rating: :rated, reach: :cut_out_of_any_word },
  RatingWord { word: "rating", rating: :of_capacity, reach: :cut_from_known_words },
  RatingWord { word: "명목", rating: :of_capacity, reach: :inside_any_word },
]

// The known words, as in Vrated. Each comes before any that it begins with.
const known_words = "volts volt v mv cell discharge charge cap c q mah ah"

fn Words.rating(self) -> Rating? {
  found = rating_words.first_where(
    entry => @all.any(
      word => word == entry.word or (entry.reach == :inside_any_word and word.contains(entry.word))
    )
  )

  found?.rating
}

pub spec fn says_nominal_or_rated(text: Str) -> Bool {
  Words.of(text).rating() is some(:nominal | :rated)
}

// Clues.

// The first clue that fits a heading is its own, and the heading with the earliest gets the field.
pub table Clue  | field: Field {
  capacity      | :capacity
  resistance    | :resistance
  nominal       | :nominal
  rated_voltage | :nominal
  only_rated    | :nominal
  voltage       | :nominal
  serial        | :serial
  volt_symbol   | :nominal
  name          | :serial
}

fn Words.fit(self, clue: Clue) -> Bool {
  match clue {
    :capacity => @mention("capacity cap mah ah 용량")
    :resistance => @mention("resistance res ir dcir acir dcr acr esr r mω mohm 저항")
    :nominal => @rating() == :nominal
    :rated_voltage => @rating() == :rated and @name_voltage()
    :only_rated => @rating() == :rated and @remainder() == :nothing
    :voltage => @mention(voltage_words)
    :serial => @mention("serial sn barcode 시리얼 일련 바코드")
    :volt_symbol => @mention(volt_symbols)
    :name => @mention("id cell name s 셀")
  }
}

// Voltages.

// The first row is for one like "Nominal discharge voltage", which mustn't just be left out.
table kind_of_voltage(rating: Rating?, names_voltage: Bool, remainder: Remainder) -> Meaning {
  some(:nominal)          | true | :another_kind => :unclear_voltage
  _                       | _    | :another_kind => :other
  some(:nominal | :rated) | true | _             => :nominal_voltage
  some(:nominal | :rated) | _    | :nothing      => :nominal_voltage
  _                       | _    | :nothing      => :plain_voltage
  _                       | _    | :unknown      => :unclear_voltage
}

// What a heading says besides that it's a cell's voltage, or that it's nominal or rated.
type Remainder = nothing | another_kind | unknown

const voltage_words = "voltage volt volts 전압"
const volt_symbols = "v mv"

// These only rule out the nominal voltage, since a capacity may well be a measured one.
const another_kind_words =
  "measured start end cut cutoff charge min max current 측정 종지 종료 충전 방전 전류"

fn Words.name_voltage(self) -> Bool { @mention(voltage_words) or @mention(volt_symbols) }

fn Words.remainder(self) -> Remainder {
  if @mention(another_kind_words) { return :another_kind }
  says_no_more = @all.all(
    word => is_among(word, "{voltage_words} {volt_symbols} cell in 셀")
      or rating_words.any(entry => entry.word == word and entry.rating != :of_capacity)
  )

  if says_no_more { :nothing } else { :unknown }
}

// Splitting a heading into words.

// A heading's words, in small letters.
pub type Words { pub readonly all: List<Text> }

// These are often run together with the next word, as in 공칭전압 or CapacityAh.
const stems = "capacity resistance voltage 용량 저항 전압"

// A word ends at anything but a letter, where Korean meets another script, and around a stem. It
// also ends around a rating, as far as that reaches.
pub fn Words.of(text: Str) -> Words {
  var written = Text(unicode.nfkc(text))
  for entry in rating_words {
    if entry.capitalized is some(word) { written = cut_out(word, written) }
  }

  var spaced = "", was_korean = false
  for letter in unicode.name_key(written).chars {
    is_korean = letter is '가'..='힣'
    if is_korean != was_korean { spaced.push(' ') }
    spaced.push_char(if unicode.is_letter(letter) { letter } else { ' ' })
    was_korean = is_korean
  }

  for stem in stems.words() { spaced = cut_out(stem, spaced) }
  for entry in rating_words {
    if entry.reach == :cut_out_of_any_word { spaced = cut_out(entry.word, spaced) }
  }

  Words { all: spaced.words().list().flat_map(word => cut_at_rating(word) else [Text(word)]) }
}

fn cut_out(word: Str, text: Str) -> Text { text.replace(word, " {word} ") }

// The pieces of a word, if it's a rating that's run together with nothing but known words.
fn cut_at_rating(word: Str) -> List<Text>? {
  if rating_words.any(entry => entry.word == word) { return none }
  ratings = rating_words
    .filter(entry => entry.reach == :cut_from_known_words)
    .map(entry => entry.word)
    .join(" ")
  allowed = "{ratings} {known_words}"
  var pieces = List<Text>(), rest = word
  while not rest.is_empty() {
    piece = try allowed.words().first_where(each => rest.starts_with(each))
    pieces.push(piece)
    rest = rest[piece.size..]
  }

  if pieces.any(piece => is_among(piece, ratings)) { pieces } else { none }
}

// Korean joins its words, as in 내부저항, and so do names such as SerialNo. So a word of six bytes
// or more, which is two Korean syllables, may be part of a longer one.
fn Words.mention(self, words: Str) -> Bool {
  words.words()
    .any(word => @all.any(each => each == word or (word.size >= 6 and each.contains(word))))
}

pub fn is_among(word: Str, words: Str) -> Bool { words.words().any(each => each == word) }
