import ./helpers { read_paste }

test "a serial number that reads the same as an earlier one is refused" {
  again = each(
    "셀 A17",
    "셀 a17",
    "셀 Ａ１７",
    "셀  A17",
    "셀\u{a0}A17",
    "셀 A\u{200b}17",
    "\u{1109}\u{1166}\u{11af} A17",
  )
  expect read_paste("셀 A17\t3000\t30\n{again}\t2900\t31").problems
    == ["Line 2: {again} is already on line 1."]
}

test "a cell can't be listed again with a non-breaking hyphen, or under a name that doesn't show" {
  expect read_paste("OC-1\t3000\t30\nOC\u{2011}1\t3000\t30\n\u{3164}\t3000\t30").problems
    == ["Line 2: OC\u{2011}1 is already on line 1.", "Line 3: the serial number is missing."]
}

test "no dash, and no character that doesn't show, makes a new serial number" {
  for code in 0..0x10000 {
    letter = Char.of(code) else continue
    is_control = unicode.category(letter) == :control and unicode.trim("{letter}") != ""
    if unicode.category(letter) == :dash_punctuation or letter == '−' {
      expect read_paste("A-1\t3000\t30\nA{letter}1\t3000\t30").problems
        == ["Line 2: A{letter}1 is already on line 1."]
    } else if unicode.is_default_ignorable(letter) or is_control {
      expect read_paste("A1\t3000\t30\nA{letter}1\t3000\t30\n{letter}\t3000\t30").problems
        == ["Line 2: A{letter}1 is already on line 1.", "Line 3: the serial number is missing."]
    }
  }
}

test "serial numbers that can be told apart are all kept" {
  serials = ["A17", "A-17", "A 17", "A017", "A71", "Á17", "셀17", "설17"]
  expect read_paste(serials.map(serial => "{serial}\t3000\t30").join("\n")).tray.size
    == serials.size
}
