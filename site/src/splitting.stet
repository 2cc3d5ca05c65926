// Splits pasted text into lines, and each line into its values.
import csv
import unicode

// A line that quotation marks have joined to the next has a `last_number` above its `number`. One
// that `is_spaced` was split at its spaces, so it can't show which columns it leaves blank.
pub data Line { number: Size, last_number: Int, texts: List<Text>, is_spaced: Bool }

// Splits the text at its tabs, or else its semicolons, its commas or its spaces. Blank lines are
// left out. It fails as `csv` does, if a quotation mark is out of place.
pub fn lines_of(text: Str) -> List<Line> {
  separator: csv.Separator = match text {
    _ if text.has('\t') => '\t'
    _ if text.has(';') => ';'
    _ if text.has(',') => ','
    else => '\t'
  }

  var reader = csv.reader(text, separator), lines = List<Line>()
  while reader.next() {
    texts = tidied(reader.row)
    is_spaced = reader.row is [whole] and not whole.has(',')
    last_number = reader.line + reader.row.sum(piece => piece.bytes.count(byte => byte == '\n'))
    if not texts.is_empty() {
      lines.push(Line { number: reader.line, last_number, texts, is_spaced })
    }
  }

  lines
}

// The first and last number of each run of lines that's read as one. A quoted note may have several
// lines, but two ditto marks in a column that isn't used hide a cell in the same way.
pub fn joined(lines: [Line]) -> List<(Int, Int)> {
  lines
    .filter(line => line.last_number > line.number)
    .map(line => (Int(line.number), line.last_number))
}

// Trims a row, and splits one that came out whole. A tab can't be typed in a text box, so a line
// that's added by hand has commas or spaces, whatever the rest have.
fn tidied(row: [Text]) -> List<Text> {
  pieces: List<Str> = match row {
    [whole] if whole.has(',') => whole.split(',').list()
    [whole] => whole.words().list()
    else => row.map(text => text[..])
  }

  var texts = pieces.map(piece => Text(unicode.trim(piece)))
  while texts.last() == "" { texts.pop() }
  texts
}
