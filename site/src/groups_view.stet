// The pack's and every group's figures.
import fields
import extra/data_table { column }
import ./circuit { Circuit }
import ./figures { percent }
import ./layout { Group }
import ./rating { Rating }
import ./selection
import ./wording

// Measurements are in V, mAh and mΩ.
data GroupRow {
  number: Int,
  position: Text,
  nominal: F64,
  capacity: F64,
  resistance: F64,
  capacity_spread: F64?,
  resistance_spread: F64?,
  smallest: Text,
}

GroupRow is fields.Fields

fn row_for(rated: Rating, pack: Group) -> GroupRow {
  GroupRow {
    number: rated.number,
    position: wording.group_name(pack, rated.number),
    nominal: F64(rated.nominal) / 1e3,
    capacity: F64(rated.capacity) / 1e3,
    resistance: rated.resistance / 1e3,
    capacity_spread: rated.capacity_spread,
    resistance_spread: rated.resistance_spread,
    smallest: rated.smallest
      .map(index => wording.branch_name(pack, rated.number, index))
      .join(", "),
  }
}

pub view GroupTable(sound: Circuit) {
  live rows = rating.of_groups(sound).map(rated => row_for(rated, sound.bench.pack))

  // A column's numbers all have the same decimals, so that their points line up.
  live nominal_places = figures.decimals_needed(@rows.map(row => row.nominal))
  live capacity_places = figures.decimals_needed(@rows.map(row => row.capacity))

  live columns = [
    column("position", "Position", sortable: false),
    column("nominal", "V", sortable: false),
    column("capacity", "mAh", sortable: false),
    column("resistance", "mΩ", sortable: false),
    column("capacity_spread", "Capacity spread", sortable: false),
    column("resistance_spread", "Resistance spread", sortable: false),
    column("smallest", "Smallest", sortable: false),
  ]
  live table = data_table.table(@rows, row => "{row.number}", @columns)

  <section class="panel groups">
    <data_table.Table table={@table} label="Groups" cards={false}>
      view cell(row, field) {
        match field {
          "position" => <button class="link" on.click={selection.pick(:group(row.number))}>
            {row.position}
          </button>
          "nominal" => "{row.nominal.to_fixed(@nominal_places)}"
          "capacity" => "{row.capacity.to_fixed(@capacity_places)}"
          "resistance" => "{row.resistance.to_fixed(3)}"
          "capacity_spread" => if row.capacity_spread is some(share) { "{percent(share)}" }
          "resistance_spread" => if row.resistance_spread is some(share) { "{percent(share)}" }
          else => <span class="names">{row.smallest}</span>
        }
      }
    </data_table.Table>
    <data_table.Footer table={@table}/>
    <p class="muted">"A spread is a group's largest part minus its smallest, over their mean."</p>
  </section>
}
