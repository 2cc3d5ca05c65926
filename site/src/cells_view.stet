// Every cell's measurements and figures, to sort and search.
import extra/data_table { DataTable, column }
import ./figures
import ./listing { CellRow }
import ./selection
import ./workspace

pub view CellTable() {
  live rows = listing.cell_rows(workspace.bench, workspace.outcome)
  live columns = [
    column("serial", "Serial"),
    column("position", "Position"),
    column("capacity", "mAh", searchable: false),
    column("resistance", "mΩ", searchable: false),
    column("nominal", "V", searchable: false),
    column("mean_amps", "Mean load", searchable: false),
    column("peak_amps", "Peak load", searchable: false),
    column("peak_rate", "Peak rate", searchable: false),
    column("stranded", "Stranded", searchable: false),
  ]
  live table = data_table.table(@rows, row => row.serial, @columns)

  <section class="panel cells">
    <DataTable table={@table} label="Cells" cards={false}>
      view cell(row, field) { <Value row={row} field={field}/> }
    </DataTable>
  </section>
}

view Value(row: CellRow, field: Text) {
  match field {
    "serial" => <button class="link" on.click={selection.pick(:cell(row.serial))}>
      {row.serial}
    </button>
    "position" => "{row.position}"
    "capacity" => "{row.capacity}"
    "resistance" => "{figures.with_a_decimal(row.resistance)}"
    "nominal" => "{row.nominal}"
    "mean_amps" => if row.mean_amps is some(amps) { "{workspace.amps(amps)}" }
    "peak_amps" => if row.peak_amps is some(amps) { "{workspace.amps(amps)}" }
    "peak_rate" => if row.peak_rate is some(rate) { "{rate.to_fixed(2)} C" }
    else => if row.is_first {
      <span class="badge danger">"First to its limit"</span>
    } else if row.stranded is some(left) {
      "{figures.milliamp_hours(left)} mAh"
    }
  }
}
