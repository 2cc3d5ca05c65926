// The rows of the two tables, and the placement list as a file.
import csv
import fields
import extra/text_order
import ./bench { Bench }
import ./circuit { Circuit }
import ./layout { is_at, spelled, uses_in }
import ./outcome { Outcome }
import ./placement { places }

// Measurements are in mAh, mΩ and V. A spare or a reject has no figures from the run, and nor does
// any cell of a pack that's refused.
pub data CellRow {
  serial: Text,
  position: Text,
  capacity: F64,
  resistance: F64,
  nominal: F64,
  mean_amps: F64? = none,
  peak_amps: F64? = none,
  peak_rate: F64? = none,
  stranded: F64? = none,
  is_first: Bool = false,
}

pub CellRow is fields.Fields

// Each of the pack's cells has one row, with its own position and measurements, and there are no
// other rows. No two rows have the same position.
pub spec fn lists_the_pack(rows: [CellRow], bench: Bench) -> Bool {
  (every serial: Text {
    rows.count(row => row.serial == serial) == uses_in(bench.pack.parts, :cell(serial))
  })
    and (every row in rows {
      is_at(bench.pack, row.serial, row.position) and is_as_measured(row, bench)
    })
    and every a in rows {
      every b in rows { a.serial == b.serial or a.position != b.position }
    }
}

spec fn is_as_measured(row: CellRow, bench: Bench) -> Bool {
  bench.tray.get(row.serial) is some(cell)
    and identical(row.capacity, F64(cell.capacity) / 1000.0)
    and identical(row.resistance, F64(cell.resistance) / 1000.0)
    and identical(row.nominal, F64(cell.nominal) / 1000.0)
}

// Every cell of the tray, with those in the pack first.
pub fn cell_rows(bench: Bench, outcome: Outcome?) -> List<CellRow> {
  var rows = placed_rows(bench)
  for index, duty in outcome?.duties else [] {
    rows[index] = CellRow {
      ..rows[index],
      mean_amps: duty.mean_amps,
      peak_amps: duty.peak_amps,
      peak_rate: duty.peak_rate(),
      stranded: duty.stranded,
      is_first: duty.is_at_limit,
    }
  }

  rows
    + bench.spares().map(serial => measured(bench, serial, "Spare"))
    + bench.rejects().map(serial => measured(bench, serial, "Rejected"))
}

// The pack's cells by serial number. It takes a Circuit, so a refused pack can't be sent to be
// built.
pub fn placement_rows(circuit: Circuit) -> List<CellRow> {
  claim lists_the_pack(result, circuit.bench)

  var rows = placed_rows(circuit.bench)
  spec unsorted = rows
  text_order.sort_by(edit rows, row => row.serial)
  proof lists_in_any_order(unsorted, rows, circuit.bench)
  rows
}

proof fn lists_in_any_order(rows: [CellRow], reordered: [CellRow], bench: Bench) {
  require lists_the_pack(rows, bench), is_permutation(reordered, rows)

  claim lists_the_pack(reordered, bench)
}

pub fn placement_file(circuit: Circuit) -> Text {
  // After its headings, the file has a line for each row of the list, and nothing else.
  claim is_sheet(result, [headings] + placement_rows(circuit).map(line_for))

  as_sheet([headings] + placement_rows(circuit).map(line_for))
}

fn line_for(row: CellRow) -> List<Text> {
  claim result.size == 5 and result[0] == row.serial and result[1] == row.position

  [row.serial, row.position, "{row.capacity}", "{row.resistance}", "{row.nominal}"]
}

const headings: List<Text> = [
  "Serial", "Position", "Capacity (mAh)", "Resistance (mΩ)", "Nominal (V)",
]

// Excel needs this mark to read a file as UTF-8.
const utf8_mark = "\u{feff}"

// Whether `file` reads back as `lines`, whatever commas, quotes or formulas are in them.
pub spec fn is_sheet(file: [u8], lines: [List<Text>]) -> Bool {
  file.starts_with(utf8_mark) and csv.is_written_table(file[utf8_mark.size..], lines, ',', true)
}

fn as_sheet(lines: [List<Text>]) -> Text {
  proved require every line in lines { line.size > 0 }

  claim is_sheet(result, lines)

  var writer = csv.Writer.for_people(',', [:words])
  for index, line in lines {
    // What's been written so far reads back as the lines that are done.
    invariant csv.is_written_table(writer.pending_text(), lines[..index], ',', true)

    spec before = writer.pending_text()
    writer.write_row(line)
    proof csv.written_table_grows(writer.pending_text(), before, lines, index, writer)
  }

  "{utf8_mark}{writer.take_text()}"
}

fn placed_rows(bench: Bench) -> List<CellRow> {
  claim lists_the_pack(result, bench)

  prove every a in places(bench.pack) {
    every b in places(bench.pack) {
      if a.serial != b.serial { spelled(bench.pack, a.route) != spelled(bench.pack, b.route) }
    }
  } by {
    placement.gives_each_position_once(bench.pack, a, b)
  }

  places(bench.pack).map(place => measured(bench, place.serial, bench.pack.position(place.route)))
}

fn measured(bench: Bench, serial: Text, position: Text) -> CellRow {
  cell = bench.tray[serial]
  CellRow {
    serial,
    position,
    capacity: F64(cell.capacity) / 1e3,
    resistance: F64(cell.resistance) / 1e3,
    nominal: cell.volts(),
  }
}
