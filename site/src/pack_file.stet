// A project as a file, to keep or to pass to a colleague.
import json { Json }
import ./curve { Curve }
import ./discharge { Amps, Percent }
import ./project { Project }
import ./rows { Row }

const format_name = "Cells in Series and Parallel"

// Measurements are in the units that the page shows, for whoever reads or edits the file.
type Measurement = Decimal(3)

data Entry { serial: Text, capacity: Measurement, resistance: Measurement, nominal: Measurement }

Entry is Json {
  capacity as "mAh", resistance as "milliohms", nominal as "nominal_volts"
}

// No field has a default, so one that's been deleted is noticed.
data Contents {
  format: Text,
  load: Amps,
  limit: Percent,
  curve: Curve,
  tray: List<Entry>,
  outline: List<Row>,
}

Contents is Json { is_saved = true }

pub fn write(project: Project) -> Text { "{json.pretty(json.encode(contents_of(project)))}\n" }

fn contents_of(project: Project) -> Contents {
  Contents {
    format: format_name,
    load: project.conditions.load,
    limit: project.conditions.limit,
    curve: project.conditions.curve,
    tray: project.bench.tray.map((serial, cell) => Entry {
      serial,
      capacity: Measurement.units(cell.capacity),
      resistance: Measurement.units(cell.resistance),
      nominal: Measurement.units(cell.nominal),
    }),
    outline: rows.flatten(project.bench.pack),
  }
}
