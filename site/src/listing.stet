// The rows of the two tables, and the placement list as a file.
import csv
import fields
import extra/text_order
import ./bench { Bench }
import ./circuit { Circuit }
import ./outcome { Outcome }
import ./placement { places }

// Measurements are in mAh, mΩ and V. A spare has no figures from the run, and nor does any cell of
// a pack that's refused.
pub data CellRow {
  serial: Text,
  position: Text,
  capacity: F64,
  resistance: F64,
  nominal: F64,
  mean_amps: F64? = none,
  peak_amps: F64? = none,
  peak_rate: F64? = none,
  stranded: F64? = none,
  is_first: Bool = false,
}

pub CellRow is fields.Fields

// Every cell of the tray, with those in the pack first.
pub fn cell_rows(bench: Bench, outcome: Outcome?) -> List<CellRow> {
  var rows = placed_rows(bench)
  for index, duty in outcome?.duties else [] {
    rows[index] = CellRow {
      ..rows[index],
      mean_amps: duty.mean_amps,
      peak_amps: duty.peak_amps,
      peak_rate: duty.peak_rate(),
      stranded: duty.stranded,
      is_first: duty.is_at_limit,
    }
  }

  rows + bench.spares().map(serial => measured(bench, serial, "Spare"))
}

// The pack's cells by serial number. It takes a Circuit, so a refused pack can't be sent to be
// built.
pub fn placement_rows(circuit: Circuit) -> List<CellRow> {
  var rows = placed_rows(circuit.bench)
  text_order.sort_by(edit rows, row => row.serial)
  rows
}

pub fn placement_file(circuit: Circuit) -> Text {
  var writer = csv.Writer.for_people(',', [:words])
  writer.write_row(["Serial", "Position", "Capacity (mAh)", "Resistance (mΩ)", "Nominal (V)"])
  for row in placement_rows(circuit) {
    writer.write_row([
      row.serial,
      row.position,
      "{row.capacity}",
      "{row.resistance}",
      "{row.nominal}",
    ])
  }

  // Excel needs this mark to read the file as UTF-8.
  "\u{feff}{writer.take_text()}"
}

fn placed_rows(bench: Bench) -> List<CellRow> {
  places(bench.pack).map(place => measured(bench, place.serial, bench.pack.position(place.route)))
}

fn measured(bench: Bench, serial: Text, position: Text) -> CellRow {
  cell = bench.tray[serial]
  CellRow {
    serial,
    position,
    capacity: F64(cell.capacity) / 1e3,
    resistance: F64(cell.resistance) / 1e3,
    nominal: cell.volts(),
  }
}
