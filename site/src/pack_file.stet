// A project as a file, to keep or to pass to a colleague.
import json { Json }
import scan
import ./bench { Bench }
import ./cell { Cell, MicroampHours, Microohms, Millivolts, Tray, max_cells }
import ./curve { Curve }
import ./discharge { Amps, Conditions, Percent }
import ./layout { Group, uses_in }
import ./project { Project }
import ./rows { Row }
import ./screening { Bounds, Screening }
import ./serials { has_no_lookalikes, serial_key }
import ./wording

const format_name = "Cells in Series and Parallel"

// The page runs out of stack as it draws about 140 levels. A pack is kept once it's opened, so that
// would happen again at every reload.
const max_levels = 100

// Why a file can't be opened, as a sentence.
pub data Refusal { reason: Text }

// Measurements are in the units that the page shows, for whoever reads or edits the file.
type Measurement = Decimal(3)

data Entry { serial: Text, capacity: Measurement, resistance: Measurement, nominal: Measurement }

Entry is Json {
  capacity as "mAh", resistance as "milliohms", nominal as "nominal_volts"
}

// The bounds and the rejections are left out if there are none, as they are from older files. No
// other field has a default, so one that's been deleted is noticed.
data Contents {
  format: Text,
  load: Amps,
  limit: Percent,
  curve: Curve,
  least_capacity: Measurement? = none,
  most_resistance: Measurement? = none,
  rejected_by_hand: List<Text>? = none,
  tray: List<Entry>,
  outline: List<Row>,
}

Contents is Json {
  is_saved = true
  least_capacity as "least_mAh", most_resistance as "most_milliohms"
}

pub fn write(project: Project) -> Text { "{json.pretty(json.encode(contents_of(project)))}\n" }

fn contents_of(project: Project) -> Contents {
  Screening { bounds, by_hand } = project.bench.screening
  Contents {
    format: format_name,
    load: project.conditions.load,
    limit: project.conditions.limit,
    curve: project.conditions.curve,
    least_capacity: bounds.least_capacity.map(least => Measurement.units(least)),
    most_resistance: bounds.most_resistance.map(most => Measurement.units(most)),
    rejected_by_hand: if by_hand.is_empty() { none } else { by_hand.keys() },
    tray: project.bench.tray.map((serial, cell) => Entry {
      serial,
      capacity: Measurement.units(cell.capacity),
      resistance: Measurement.units(cell.resistance),
      nominal: Measurement.units(cell.nominal),
    }),
    outline: rows.flatten(project.bench.pack),
  }
}

pub fn read(file: [u8]) -> Project fails Refusal {
  claim if succeeds { is_fit_to_paste(result.bench.tray) }

  // The harm to rule out: one physical cell in two places, under one spelling or two.
  claim if succeeds {
    spec parts = result.bench.pack.parts
    every a: Text {
      uses_in(parts, :cell(a)) <= 1 and every b: Text {
        if a != b and serial_key(a) == serial_key(b) {
          uses_in(parts, :cell(a)) + uses_in(parts, :cell(b)) <= 1
        }
      }
    }
  }

  contents = json.decode_strict<Contents>(file) catch error {
    fail Refusal { reason: explain(error, file.utf8_lossy()) }
  }

  if contents.format != format_name { fail Refusal { reason: not_a_pack } }
  Project {
    bench: bench_from(tray_from(contents.tray), screening_from(contents), contents.outline),
    conditions: Conditions { load: contents.load, limit: contents.limit, curve: contents.curve },
  }
}

spec fn is_fit_to_paste(tray: Tray) -> Bool {
  1 <= tray.size <= 1000
    and has_no_lookalikes(tray)
    and every serial, _ in tray { serial_key(serial) != "" }
}

const not_a_pack = "It isn't a saved pack. Choose a file that came from “Save to a file”."

fn explain(error: json.Error, text: Str) -> Text {
  if not text.contains(json.quote(format_name)) { return not_a_pack }
  line = scan.position(text, error.offset else 0).line
  match error.cause {
    :not_json if ends_too_soon(text.trim()) => "It's cut short."
    :missing => "It has no “{error.path}”."
    :invalid if error.path == "load" => wording.load_rule
    :invalid if error.path == "limit" => wording.limit_rule
    :invalid if error.path == "least_mAh" => wording.least_capacity_rule
    :invalid if error.path == "most_milliohms" => wording.most_resistance_rule
    :invalid if error.path != "" =>
      "It's damaged at line {line}, where “{error.path}” isn't understood."
    else => "It's damaged at line {line}."
  }
}

// Whether more text could make it whole. That's not so if it's whole already, with more after that.
fn ends_too_soon(text: Str) -> Bool {
  json.complete_partial(text) is some(whole) and not text.starts_with(whole)
}

fn tray_from(entries: [Entry]) -> Tray fails Refusal {
  claim if succeeds { is_fit_to_paste(result) }

  if entries.is_empty() { fail Refusal { reason: "Its tray has no cells." } }
  if entries.size > max_cells {
    fail Refusal {
      reason: "It has {entries.size.with_commas()} cells, and a tray holds up to {max_cells.with_commas()}.",
    }
  }

  var tray = Tray(), spellings = Map<Text, Text>()
  for index, entry in entries {
    invariant tray.size == index and has_no_lookalikes(tray)
    invariant every serial, _ in tray {
      serial_key(serial) != "" and spellings.has(serial_key(serial))
    }

    key = serial_key(entry.serial)
    if key.is_empty() {
      fail Refusal { reason: "Cell {index + 1} of its tray has no serial number." }
    }

    if spellings.get(key) is some(first) {
      fail Refusal { reason: "Its tray lists one cell twice, as “{first}” and “{entry.serial}”." }
    }

    spellings[key] = entry.serial
    tray[entry.serial] = entry.cell()
  }

  tray
}

fn Entry.cell(self) -> Cell fails Refusal {
  Cell {
    capacity: MicroampHours.of(@capacity.units) else fail @breaks(wording.capacity_rule),
    resistance: Microohms.of(@resistance.units) else fail @breaks(wording.resistance_rule),
    nominal: Millivolts.of(@nominal.units) else fail @breaks(wording.nominal_rule),
  }
}

fn Entry.breaks(self, rule: Str) -> Refusal { Refusal { reason: "For “{@serial}”, {rule}" } }

fn screening_from(contents: Contents) -> Screening fails Refusal {
  bounds = Bounds {
    least_capacity: contents.least_capacity.map(
      least => MicroampHours.of(least.units)
        else fail Refusal { reason: wording.least_capacity_rule }
    ),
    most_resistance: contents.most_resistance.map(
      most => Microohms.of(most.units) else fail Refusal { reason: wording.most_resistance_rule }
    ),
  }

  Screening { bounds, by_hand: Set.of(contents.rejected_by_hand else []) }
}

fn bench_from(tray: Tray, screening: Screening, outline: [Row]) -> Bench fails Refusal {
  claim if succeeds { identical(result.tray, tray) }

  pack = rows.rebuild(outline) else fail Refusal { reason: "Its outline doesn't make up one pack." }
  if not fits_in_levels(pack, max_levels) {
    fail Refusal {
      reason: "Its groups are nested over {max_levels} deep, which is too deep to draw safely.",
    }
  }

  Bench.of(tray, pack, screening: screening)
    else fail Refusal { reason: why_not_a_bench(tray, screening, pack) }
}

fn fits_in_levels(group: Group, levels: Int) -> Bool {
  levels > 0 and group.parts.all(part => match part {
    :cell(_) => true
    :group(inner) => fits_in_levels(inner, levels - 1)
  })
}

fn why_not_a_bench(tray: Tray, screening: Screening, pack: Group) -> Text {
  for serial in screening.by_hand {
    if not tray.has(serial) { return "It rejects “{serial}”, which isn't in its tray." }
  }

  var placed = Set<Text>()
  for serial in pack.serials() {
    if not tray.has(serial) { return "It places “{serial}”, which isn't in its tray." }
    if not placed.add(serial) { return "It places “{serial}” twice." }
    if not screening.accepts(tray, serial) {
      reasons = wording.reasons(screening.reasons(serial, tray[serial]))
      return "It places “{serial}”, which is rejected ({reasons})."
    }
  }

  "Two of its groups have the same number."
}
