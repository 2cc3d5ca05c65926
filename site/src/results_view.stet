// The main column, with a tab for each way to look at the pack.
import widgets/tabs
import ./cells_view { CellTable }
import ./chart_views { LoadChart, StrandedChart }
import ./diagram_view { Diagram }
import ./groups_view { GroupTable }
import ./placement_view { PlacementSheet }
import ./summary_view { Refusal, Summary }
import ./swaps_view { Swaps }
import ./workspace

table Tab   | label: Str {
  discharge | "Discharge"
  cells     | "Cells"
  groups    | "Groups"
  placement | "Placement list"
}

pub view Results() {
  var tab = Tab.discharge

  <main>
    <div class="tab-row">
      <tabs.Tabs
        id="results"
        aria-label="Views"
        items={Tab.all}
        selected={@tab}
        on.select={@tab = value}
      >
        view label(each) { {each.label} }
      </tabs.Tabs>
    </div>
    if workspace.is_unreadable {
      <p class="alert warning unread" role="alert">
        "The pack that was last saved in this browser couldn't be read, so this is the example or an earlier pack."
      </p>
    }
    <tabs.Panel id="results" class="column">
      match @tab {
        :discharge => <Discharge/>
        :cells => {
          <Summary/>
          <CellTable/>
        }
        :groups => {
          <Summary/>
          if workspace.run is some(run) { <GroupTable sound={run.circuit}/> }
        }
        :placement => <Placement/>
      }
    </tabs.Panel>
  </main>
}

view Discharge() {
  <Summary/>
  <Diagram/>
  if workspace.run is some(run) and workspace.outcome is some(outcome) {
    <div class="details">
      <div class="column advice">
        <Swaps hours={outcome.hours}/>
        <AboutTheModel/>
      </div>
      <div class="column">
        <LoadChart run={run} outcome={outcome}/>
        <StrandedChart outcome={outcome}/>
      </div>
    </div>
  }
}

view Placement() {
  if workspace.run is some(run) and workspace.outcome is some(outcome) {
    <PlacementSheet sound={run.circuit} outcome={outcome}/>
  } else {
    <section class="panel">
      <Refusal/>
      <p>"There's no placement list until that's put right."</p>
    </section>
  }
}

view AboutTheModel() {
  <section class="panel model">
    <h2>"About the model"</h2>
    <p>
      "Every cell starts full, and is a voltage that falls as it empties, behind a fixed resistance. Cells in parallel first share by resistance, and then more by capacity. The run ends when any cell's state of charge is down to the limit."
    </p>
    <p>
      "It leaves out heat, wiring resistance, relaxation and voltage cut-offs, so use it to compare arrangements, and not to rate a pack."
    </p>
  </section>
}
