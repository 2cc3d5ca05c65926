import ./helpers { headed, read_as, read_paste, tray_of }
import ./numbers { indexes }

const written_headings = headed(["Serial", "Capacity (mAh)", "Resistance (mΩ)", "Nominal (V)"])

test "the same two cells are read however they're laid out" {
  text = each(
    "A\t3000\t30\nB\t2500\t45\t3.2\n",
    "\u{feff}A,3000,30,\r\n\r\nB,2500,45,3.2\r\n",
    "Serial\tmAh\tmΩ\tV\nA 3000 30\nB, 2500, 45, 3.2",
    "  A   3000 30\nB 2500 45 3.2",
    "A; 3 Ah; 0.03 ohm\nB; 2,500mAh; 45000 µ\u{2126}; 3200 mV",
    "No.\tDCIR [Ω]\tCell ID\tcapacity_Ah\tNominal voltage\n1\t0.03\tA\t3\n2\t0.045\tB\t2.5\t3.2",
    "시리얼번호\t용량Ah\t내부저항(mΩ)\t공칭전압(V)\nA\t3\t30\t3.6\nB\t2.5\t45\t3.2",
    "S/N,Capacity,IR,V\nA,\"3,000\",30,3.6\nB,\"2,500.0\",45,3.2",
  )

  expect read_as(:nominal, text).problems == []
  expect read_as(:nominal, text).tray == tray_of([("A", 3000, 30, 3600), ("B", 2500, 45, 3200)])
}

test "the defaults only fill in what the text doesn't say" {
  defaults = Defaults { capacity: :amp_hours, resistance: :ohms, nominal: 3700 }
  expect read_tray("A 3 0.03", defaults).tray == tray_of([("A", 3000, 30, 3700)])
  expect read_as(:nominal, "Serial,mAh,mΩ,V\nA,3000,30,3.6", defaults: defaults).tray
    == tray_of([("A", 3000, 30, 3600)])
}

test "each bad line is reported by its number" {
  lines = [
    "A\t3000\t30", "", "a\t3100\t31", "B\t3000", "C\t3,6\t30", "D\t3000\t0", "E\t30 V\t30",
    "\t3000\t30", "F\t1\t2\t3\t4", "G\t-5\t30", "H\t3000\t30\t360",
  ]
  expect read_paste(lines.join("\n")).problems == [
    "Line 3: a is already on line 1.",
    "Line 4: the resistance is missing.",
    "Line 5: “3,6” isn't a capacity.",
    "Line 6: the resistance has to be from 0.01 mΩ to 100 Ω.",
    "Line 7: “30 V” isn't a capacity.",
    "Line 8: the serial number is missing.",
    "Line 9: it has 5 columns, where 4 were expected.",
    "Line 10: “-5” isn't a capacity.",
    "Line 11: the nominal voltage has to be from 0.5 V to 100 V.",
  ]
}

test "a dead cell is reported by its line, wherever it is and whatever it says" {
  serial = each("SN001", "CELL-01", "S001", "ID7", "셀1", "ＳＮ００１", "7 barcode")
  (separator, before) = (each(",", "\t"), each("", "\n\n", "A,3000,30\n"))
  line = before.bytes.count(byte => byte == '\n') + 1
  for capacity in ["<1 mAh", "CAP NG", "용량 불량", "NG", ""] {
    for resistance in [">200 mΩ", "IR NG", "저항 불량", "OL"] {
      for voltage in ["", "<0.5 V"] {
        text =
          "{before}{serial},{capacity},{resistance},{voltage}\nB,3000,30".replace(",", separator)
        expect (text, read_paste(text).problems.map(said => said.starts_with("Line {line}: ")))
          == (text, [true])
        expect read_paste(text).asks_about is none
      }
    }
  }
}

test "a heading of two words doesn't shift the columns of a table that has only spaces" {
  expect read_as(each(Voltage.all), "Cell No Capacity IR Voltage\nA 3000 30 3.6").problems
    == ["Line 2: it has 4 columns, where 5 were expected."]
}

test "a line that leaves out a column is never read from the wrong ones" {
  (separator, lot_at, has_lot, has_volts) =
    (each(" ", ","), each(0..=4), each(false, true), each(false, true))
  var headings: List<Text> = ["Serial", "Capacity", "IR", "Nominal"]
  var line: List<Text> = ["17", "90", "30", if has_volts { "3.2" } else { "" }]
  headings.insert(lot_at, "Lot")
  line.insert(lot_at, if has_lot { "7" } else { "" })
  reading = read_paste("{headings.join("\t")}\n{line.join(separator)}")

  // Commas show where a blank is, and spaces don't.
  is_clear = separator == "," or (has_lot and has_volts)
  expect reading.tray
    == if is_clear {
      tray_of([("17", 90, 30, if has_volts { 3200 } else { 3600 })])
    } else {
      Tray()
    }

  expect reading.problems.is_empty() == is_clear
}

test "a tray holds a thousand cells, and no more" {
  lines = List.filled_by(1001, index => "C{index} 3000 30")
  expect read_paste(lines[..1000].join("\n")).tray.size == 1000
  expect read_paste(lines.join("\n")).problems
    == ["That's 1,001 cells, and a tray holds up to 1,000."]
}

fn read_beside(tray: Tray, text: Str) -> Reading { read_tray(text, Defaults {}, beside: tray) }

test "a batch can't repeat a cell of the tray, under any spelling, or one of its own" {
  lines = ["A 2000 20", "E 2900 30", "ｂ 3100 31", "e 2900 30", "C\u{200b} 1000 10"]
  expect read_beside(helpers.uneven().tray, lines.join("\n")).problems == [
    "Line 1: A is already in the tray.",
    "Line 3: ｂ is already in the tray, as B.",
    "Line 4: e is already on line 2.",
    "Line 5: C\u{200b} is already in the tray, as C.",
  ]
}

test "a batch fills the tray to a thousand cells, and no further" {
  lines = List.filled_by(1001, index => "C{index} 3000 30")
  (had, headings) = (each(1, 998, 1000), each("", "Serial Capacity IR\n"))
  tray = read_paste(lines[..had].join("\n")).tray
  filling = read_beside(tray, headings + lines[had..1000].join("\n"))
  expect filling.problems == [] and filling.tray.size == 1000 - had
  expect read_beside(tray, headings + lines[had..].join("\n")).problems
    == ["The tray would then have 1,001 cells, and a tray holds up to 1,000."]
}

test "a batch of new cells is read as any paste is" (cells: List<Cell>) {
  batch = Map.of(indexes(cells.size), index => ("N{index}", cells[index]))
  reading = read_beside(helpers.uneven().tray, write_tray(batch))
  expect reading == Reading { tray: batch, origins: written_headings }
    and reading.tray.keys() == batch.keys()
}

test "each line gives a cell, or is among those that quotation marks have joined" {
  ending = each("\n", "\r\n")
  lines = [
    "Serial\tCapacity\tIR\tLot", "E\t2900\t30\t\"L7\"", "", "F\t2400\t55\t\"", "G\t2500\t40\t\"",
    "H\t2600\t35\tL8", "I\t2700\t35\t\"", "J\t2800\t35\tL9", "K\t2900\t35\t\"",
  ]
  expect read_paste(lines.join(ending)).tray.keys() == ["E", "F", "H", "I"]
  expect read_paste(lines.join(ending)).joined_lines == [(4, 5), (7, 9)]
  expect read_paste(lines[..3].join(ending)).joined_lines == []
}

test "joined lines and a question are still given when the paste is refused" {
  lines = List.filled_by(1001, index => "C{index},3000,30,3.6,")
  reading = read_as(:nominal, "Serial,Capacity,IR,V,\"Lot\nnumber\"\n{lines.join("\n")}")
  expect reading == Reading {
    problems: ["That's 1,001 cells, and a tray holds up to 1,000."],
    asks_about: "V",
    joined_lines: [(1, 2)],
  }
}

test "a tray that's written out reads back the same" (cells: List<Cell>) {
  var tray = Tray()
  for index, cell in cells { tray["셀 \"{index}\", 7"] = cell }
  expect read_paste(write_tray(tray)) == Reading { tray, origins: written_headings }
}

test "no text makes the reader panic" (text: Text) { _ = read_as(each(Voltage.all), text) }
