// Decides when two serial numbers are one cell.
import unicode
import ./cell { Tray }

// "a17" and "A17" are surely one cell, which would otherwise get two places in the pack. So are two
// that only differ in full-width letters, in characters that don't show or in the width of a space
// or a dash.
pub fn serial_key(serial: Str) -> Text {
  var shown = ""
  for letter in unicode.nfkc(serial).chars {
    if is_dash(letter) { shown.push('-') } else if not is_unseen(letter) { shown.push_char(letter) }
  }

  unicode.name_key(unicode.words(shown).join(" "))
}

pub spec fn has_no_lookalikes(tray: Tray) -> Bool {
  every a, _ in tray {
    every b, _ in tray { a == b or serial_key(a) != serial_key(b) }
  }
}

fn is_dash(letter: Char) -> Bool {
  unicode.category(letter) == :dash_punctuation or letter == '−'
}

// A barcode scanner may add control characters. Those that break a line count as spaces.
fn is_unseen(letter: Char) -> Bool {
  unicode.is_default_ignorable(letter)
    or (unicode.category(letter) == :control and unicode.trim("{letter}") != "")
}
