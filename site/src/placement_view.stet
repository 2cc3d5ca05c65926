// The sheet for whoever builds the pack.
import browser
import icons { Icon }
import unicode
import extra/data_table { column }
import ./circuit { Circuit }
import ./figures
import ./listing { CellRow }
import ./outcome { Outcome }
import ./rating
import ./wording
import ./workspace

// A long list's columns don't grow to fit what's in them. They're in a monospace font, or else
// all digits, so their width in pixels can be worked out.
fn width_for(texts: [Text], least: data_table.Width = 120) -> data_table.Width {
  longest = texts.map(text => unicode.display_width(text)).max() else 0
  (longest * 9 + 32).clamp(least, 16_000_000)
}

pub view PlacementSheet(sound: Circuit, outcome: Outcome) {
  live rows = listing.placement_rows(sound)

  // A column's numbers all have the same decimals, so that their points line up.
  live capacity_places = figures.decimals_needed(@rows.map(row => row.capacity))
  live resistance_places = max(1, figures.decimals_needed(@rows.map(row => row.resistance)))
  live nominal_places = figures.decimals_needed(@rows.map(row => row.nominal))

  fn written(row: CellRow, field: Str) -> Text {
    match field {
      "capacity" => row.capacity.to_fixed(@capacity_places)
      "resistance" => row.resistance.to_fixed(@resistance_places)
      else => row.nominal.to_fixed(@nominal_places)
    }
  }

  fn number_column(field: Str, label: Str) -> data_table.Column {
    column(field, label, width: width_for(@rows.map(row => written(row, field)), least: 90))
  }

  live columns = [
    column("serial", "Serial", width: width_for(@rows.map(row => row.serial))),
    column("position", "Position", width: width_for(@rows.map(row => row.position))),
    number_column("capacity", "mAh"),
    number_column("resistance", "mΩ"),
    number_column("nominal", "V"),
    column("placed", "Placed", width: 90, has_data: false),
  ]
  live table = data_table.table(@rows, row => row.serial, @columns, is_paged: false)

  bench = sound.bench

  <section class="panel sheet">
    <header>
      <div>
        <h2>"Placement list"</h2>
        <p class="about">
          "{@rows.size.with_noun("cell")}, {figures.volts(circuit.nominal(:group(bench.pack), bench.tray))} nominal. Calculated to run for {figures.duration(outcome.hours)} at {workspace.conditions.load} A."
        </p>
        <p class="evenness">{wording.capacity_and_spreads(rating.of_pack(sound))}</p>
        <p class="limits">{wording.bounds_in_force(bench.screening.bounds)}</p>
      </div>
      <div class="row buttons">
        <button on.click={Files.download(File([listing.placement_file(sound)], "placement.csv"))}>
          <Icon name={icons.download}/>"Download CSV"
        </button>
        <button on.click={Window.print()}><Icon name={icons.printer}/>"Print"</button>
      </div>
    </header>
    <p class="muted">
      "A position reads from the outside in. S counts along a series group, and P across a parallel one, so S2-P3 is the third branch of the second group in series."
    </p>
    <data_table.Table table={@table} label="Placement list" cards={false}>
      view cell(row, field) {
        match field {
          "serial" => <b class="code">{row.serial}</b>
          "position" => <span class="code">{row.position}</span>
          "placed" => <span class="box"></span>
          else => "{written(row, field)}"
        }
      }
    </data_table.Table>
    if not bench.spares().is_empty() {
      <p class="left-over">"Not used: {bench.spares().join(", ")}"</p>
    }
    if not bench.rejects().is_empty() {
      <section class="rejects">
        <h3>"Rejected"</h3>
        <ul>
          for serial in bench.rejects() {
            <li><b class="code">{serial}</b>": {wording.reasons(bench.reasons(serial))}"</li>
          }
        </ul>
      </section>
    }
  </section>
}
