// Reads a tray of measurements, as they're pasted from a spreadsheet or a tester's export.
import csv
import unicode
import ./cell { Cell, MicroampHours, Microohms, Millivolts, Tray, max_cells }
import ./columns { Column, Unit }
import ./figures { thousandths }
import ./heading { Field, says_nominal_or_rated }
import ./numbers { far_too_large, rounded }
import ./serials { has_no_lookalikes, serial_key }
import ./splitting { Line }
import ./wording

// What's taken for granted where the text doesn't say.
pub data Defaults {
  capacity: Unit = :milliamp_hours,
  resistance: Unit = :milliohms,
  nominal: Millivolts = 3600,
}

pub table Voltage | label: Str {
  nominal         | "Nominal"
  measured        | "Measured"
}

// What the person says of a column whose heading is just "Voltage" or the like.
pub data Answer { heading: Text, voltage: Voltage }

// Where a field's values were found. Columns are counted from 1.
pub type Origin = heading(Text) | column(Int)

// All that there is to say of a paste.
pub data Reading {
  tray: Tray = Tray(),  // It's only to be used if there are no problems.
  problems: List<Text> = [],
  origins: Map<Field, Origin> = Map(),  // A field that wasn't read has none.
  ignored: List<Text> = [],             // The headings that weren't read.
  typed_voltages: Int = 0,              // How many cells give no voltage.
  asks_about: Text? = none,             // The heading that needs an Answer, even if it has one now.
  joined_lines: List<(Int, Int)> = [],
}

data Problem { message: Text }

// How the lines are laid out. `width` is the most columns that one may have.
data Sheet { columns: Map<Field, Column>, width: Size, defaults: Defaults }

// For a batch, `beside` is the tray that it's to be added to.
pub fn read_tray(
  text: Str,
  defaults: Defaults,
  answer: Answer? = none,
  beside: Tray = Tray(),
) -> Reading {
  claim has_no_lookalikes(result.tray) and can_join(result.tray, beside)

  lines = splitting.lines_of(text) catch error {
    return Reading { problems: ["Line {error.line}: {error.kind.message()}."] }
  }

  reading = read_lines(lines, defaults, answer, beside) catch problem {
    Reading { problems: [problem.message] }
  }

  Reading {
    ..reading,
    asks_about: heading_to_ask_about(lines),
    joined_lines: splitting.joined(lines),
  }
}

// Whether the tray has room for a batch, and has none of its cells under any spelling.
pub spec fn can_join(batch: Tray, tray: Tray) -> Bool {
  (batch.size == 0 or tray.size + batch.size <= 1000) and every new, _ in batch {
    every serial, _ in tray { serial_key(new) != serial_key(serial) }
  }
}

// Writes a tray so that `read_tray` gives it back.
pub fn write_tray(tray: Tray) -> Text {
  var writer = csv.Writer.for_programs('\t', line_ending: :lf)
  writer.write_row(["Serial", "Capacity (mAh)", "Resistance (mΩ)", "Nominal (V)"])
  for serial, cell in tray {
    writer.write_row([
      serial,
      thousandths(cell.capacity),
      thousandths(cell.resistance),
      thousandths(cell.nominal),
    ])
  }

  writer.take_text()
}

fn read_lines(lines: [Line], defaults: Defaults, answer: Answer?, beside: Tray) -> Reading {
  // Only a first line with no number in it is passed over, as the headings.
  spec has_headings =
    lines.first() is some(top) and top.texts.all(text => measurement(text) is none)
  claim if succeeds {
    result.tray.size + result.problems.size == lines.size - if has_headings { 1 } else { 0 }
  }

  // The harm to rule out: a cell that vanishes, because its line was taken for the headings.
  claim if succeeds and has_headings {
    result.origins.get(:serial) is some(:heading(heading)) and not has_digit(heading)
  }

  claim if succeeds and has_headings {
    every text in lines[0].texts {
      text.is_empty()
        or result.ignored.has(text)
        or any _, origin in result.origins { origin == :heading(text) }
    }
  }

  claim if succeeds {
    has_no_lookalikes(result.tray) and can_join(result.tray, beside)
  }

  // The harm to rule out: a voltage that nobody called nominal deciding which cells are alike.
  claim if succeeds and has_headings {
    every _, cell in result.tray {
      cell.nominal == defaults.nominal or any index, heading in lines[0].texts {
        is_vouched_for(heading, answer) and any line in lines { gives(line, index, cell) }
      }
    }
  }

  first = lines.first() else return Reading {}
  if has_numbers(first) {
    sheet = Sheet { columns: columns.in_usual_order(), width: Field.all.size, defaults }
    var reading = read_cells(lines, sheet, beside)
    reading.origins = sheet.origins(index => Origin.column(index + 1))

    // Only a cell that gives a voltage shows that there's a column for it.
    if reading.typed_voltages == reading.tray.size { _ = reading.origins.swap_remove(:nominal) }
    return reading
  }

  sheet = Sheet { columns: columns_to_read(first, answer), width: first.texts.size, defaults }
  var reading = read_cells(lines[1..], sheet, beside)
  reading.origins = sheet.origins(index => Origin.heading(first.texts[index]))
  reading.ignored = first.texts.filter(
    text => not text.is_empty() and not reading.origins.any((_, origin) => origin == :heading(text))
  )
  reading
}

fn Sheet.origins(self, of_column: fn(Size) -> Origin) -> Map<Field, Origin> {
  Map.of(@columns.keys(), field => (field, of_column(@columns[field].index)))
}

fn heading_to_ask_about(lines: [Line]) -> Text? {
  first = try lines.first()
  if has_numbers(first) { return none }
  needing_answer(headed_columns(first), first.texts) catch Problem(_) { none }
}

spec fn is_vouched_for(heading: Text, answer: Answer?) -> Bool {
  says_nominal_or_rated(heading)
    or (answer is some(said) and said.heading == heading and said.voltage == :nominal)
}

// Whether this column of `line` has the cell's nominal voltage, in some unit.
spec fn gives(line: Line, index: Int, cell: Cell) -> Bool {
  line.texts.get(index) is some(text)
    and measurement(text) is some((number, _))
    and any unit: Unit {
      cell.nominal == (number * unit.scale).round().to_int_clamped(0, far_too_large)
    }
}

fn has_numbers(line: Line) -> Bool { line.texts.any(text => measurement(text) is not none) }

fn has_digit(text: Str) -> Bool { text.chars.any(letter => unicode.is_digit(letter)) }

fn columns_to_read(first: Line, answer: Answer?) -> Map<Field, Column> {
  claim if succeeds and result.get(:nominal) is some(column) {
    first.texts.get(column.index) is some(heading) and is_vouched_for(heading, answer)
  }

  claim if succeeds {
    result.get(:serial) is some(column)
      and first.texts.get(column.index) is some(heading)
      and not has_digit(heading)
  }

  var found = headed_columns(first)
  heading = needing_answer(found, first.texts) else return found
  match answer {
    some(said) if said.heading == heading => if said.voltage == :measured {
      _ = found.swap_remove(:nominal)
    }
    else => fail Problem { message: "Say whether “{heading}” is nominal or measured." }
  }

  found
}

fn needing_answer(found: Map<Field, Column>, headings: [Text]) -> Text? {
  column = try found.get(:nominal)
  if column.needs_answer { headings[column.index] } else { none }
}

fn headed_columns(first: Line) -> Map<Field, Column> {
  found = columns.from_headings(first.texts) catch doubt {
    fail Problem { message: doubt.message() }
  }

  // A dead cell, such as "SN001, <1 mAh, >200 mΩ", has a clue to each column and no number.
  if found.get(:serial) is some(column) and has_digit(first.texts[column.index]) {
    fail Problem {
      message: "Line {first.number}: “{first.texts[column.index]}” looks like a cell with no readable measurements. If it's a heading, take the digits out of it.",
    }
  }

  for field in [Field.serial, :capacity, :resistance] {
    if not found.has(field) {
      fail Problem {
        message: "The first line has no numbers, so it's taken for headings, but none of them is the {field.label}.",
      }
    }
  }

  found
}

fn read_cells(lines: [Line], sheet: Sheet, beside: Tray) -> Reading {
  // No line is dropped without a word, as it would be if a repeat overwrote the one before.
  claim if succeeds { result.tray.size + result.problems.size == lines.size }
  claim if succeeds {
    has_no_lookalikes(result.tray) and can_join(result.tray, beside)
  }

  claim if succeeds {
    every _, cell in result.tray { sheet.accounts_for(cell, lines) }
  }

  total = beside.size + lines.size
  if total > max_cells {
    lead = if beside.is_empty() { "That's" } else { "The tray would then have" }
    fail Problem {
      message: "{lead} {total.with_commas()} cells, and a tray holds up to {max_cells.with_commas()}.",
    }
  }

  in_tray = Map.of(beside.keys(), serial => (serial_key(serial), serial))
  var reading = Reading {}, first_lines = Map<Text, Size>()
  for index, line in lines {
    invariant reading.tray.size + reading.problems.size == index
    invariant every serial, _ in reading.tray { first_lines.has(serial_key(serial)) }
    invariant has_no_lookalikes(reading.tray) and can_join(reading.tray, beside)
    invariant every _, cell in reading.tray { sheet.accounts_for(cell, lines) }

    (serial, cell) = sheet.read(line) catch problem {
      reading.problems.push("Line {line.number}: {problem.message}")
      continue
    }

    key = serial_key(serial)
    if in_tray.get(key) is some(known) {
      spelling = if known == serial { "" } else { ", as {known}" }
      reading.problems.push("Line {line.number}: {serial} is already in the tray{spelling}.")
    } else if first_lines.get(key) is some(first_line) {
      reading.problems.push("Line {line.number}: {serial} is already on line {first_line}.")
    } else {
      first_lines[key] = line.number
      reading.tray[serial] = cell
      if sheet.text(line, :nominal) is none { reading.typed_voltages += 1 }
    }
  }

  reading
}

// Whether the cell's nominal voltage is the typed one, or else is in the sheet's column for it.
spec fn Sheet.accounts_for(self, cell: Cell, lines: [Line]) -> Bool {
  cell.nominal == @defaults.nominal
    or (@columns.get(:nominal) is some(column)
      and any line in lines { gives(line, column.index, cell) })
}

fn Sheet.read(self, line: Line) -> (Text, Cell) {
  claim if succeeds and result.1.nominal != @defaults.nominal {
    @columns.get(:nominal) is some(column) and gives(line, column.index, result.1)
  }

  may_be_shifted = line.is_spaced and line.texts.size < @width and @columns.size < @width
  if line.texts.size > @width or may_be_shifted {
    fail Problem { message: "it has {line.texts.size} columns, where {@width} were expected." }
  }

  serial = @text(line, :serial) else ""
  if serial_key(serial).is_empty() { fail Problem { message: "the serial number is missing." } }
  capacity = MicroampHours.of(@amount(line, @defaults.capacity))
    else fail Problem { message: wording.capacity_rule }
  resistance = Microohms.of(@amount(line, @defaults.resistance))
    else fail Problem { message: wording.resistance_rule }
  millivolts = if @text(line, :nominal) is none { @defaults.nominal } else { @amount(line, :volts) }
  nominal = Millivolts.of(millivolts) else fail Problem { message: wording.nominal_rule }
  (serial, Cell { capacity, resistance, nominal })
}

// What a line has for a field, unless that's blank.
fn Sheet.text(self, line: Line, field: Field) -> Text? {
  text = try line.texts.get((try @columns.get(field)).index)
  if text.is_empty() { none } else { text }
}

// A unit that's written beside the number counts first, then the heading's, and then the `usual`
// one.
fn Sheet.amount(self, line: Line, usual: Unit) -> Int {
  field = usual.field
  text = @text(line, field) else fail Problem { message: "the {field.label} is missing." }
  unreadable = Problem { message: "“{text}” isn't a {field.label}." }
  (number, own_unit) = measurement(text) else fail unreadable
  unit = own_unit else @columns[field].unit else usual
  if unit.field != field { fail unreadable }
  rounded(number * unit.scale)
}

// Reads a number with or without a unit, such as "3,012.4 mAh".
fn measurement(text: Str) -> (F64, Unit?)? {
  end = text.skip(0, number_marks)
  number = try (try without_commas(text[..end])).to_float()
  unit = unicode.trim(text[end..])
  (number, if unit.is_empty() { none } else { some(try Unit.named(unit)) })
}

const number_marks = ascii_set("0123456789.,")

// Commas are only accepted between thousands, so that a decimal comma isn't read as 36 for 3,6.
fn without_commas(number: Str) -> Text? {
  (whole, fraction) = number.cut('.')
  groups = whole.split(',').list()
  if (fraction else "").has(',') { return none }
  if groups.size > 1 and (groups[0].size is not 1..=3 or groups[0].starts_with("0")) { return none }
  if groups[1..].any(group => group.size != 3) { return none }
  number.replace(",", "")
}
