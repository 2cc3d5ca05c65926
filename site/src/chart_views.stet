// The two charts: each cell's load through the run, and the charge that it's left with.
import ./chart { Axis, TimeUnit }
import ./discharge { Run }
import ./figures
import ./numbers { indexes }
import ./outcome { Outcome }
import ./playback
import ./selection

pub view LoadChart(run: Run, outcome: Outcome) {
  live axis = chart.load_axis(run.frames)
  live first = outcome.duties.find_where(duty => duty.is_at_limit)
  live picked = outcome.duties.find_where(duty => duty.serial == selection.picked_cell)
  live every_line = chart.load_path(run.frames, indexes(outcome.duties.size), @axis)

  fn pick(event: PointerEvent) {
    (x, y) = (event.x / event.width * 100.0, event.y / event.height * 100.0)
    index = chart.nearest_line(run.frames, @axis, x, y) else return
    selection.pick(:cell(outcome.duties[index].serial))
  }

  unit = TimeUnit.for_run(outcome.hours)

  <section class="panel loads">
    <header>
      <h2>"Load on each cell " <small>"(A)"</small></h2>
      <div class="keys">
        if @first is some(index) { <span class="first">{outcome.duties[index].serial}</span> }
        if @picked is some(index) and @picked != @first {
          <span class="picked">{outcome.duties[index].serial}</span>
        }
      </div>
    </header>
    <Plot axis={@axis} label="Each cell's current over time">
      <svg
        viewBox="0 0 100 100"
        preserveAspectRatio="none"
        role="presentation"
        on.click={pick(event)}
      >
        <path class="other" d={@every_line}/>
        if @first is some(index) {
          <path class="first" d={chart.load_path(run.frames, [index], @axis)}/>
        }
        if @picked is some(index) and @picked != @first {
          <path class="picked" d={chart.load_path(run.frames, [index], @axis)}/>
        }
      </svg>
      if not playback.is_at_end and playback.frame is some(frame) {
        <span class="now" style.left="{frame.hours / outcome.hours * 100.0}%"></span>
      }
      for index, tick in Axis.up_to(outcome.hours * unit.per_hour).ticks() key index {
        <span class="along" style.left="{tick.at}%">"{tick.label} {unit.symbol}"</span>
      }
    </Plot>
  </section>
}

pub view StrandedChart(outcome: Outcome) {
  live most = outcome.duties.max_by(duty => duty.stranded.sort_key())?.stranded else 0.0
  live axis = Axis.around(0.0, max(@most * 1000.0, 1.0))

  <section class="panel stranded">
    <h2>"Stranded in each cell " <small>"(mAh)"</small></h2>
    <Plot axis={@axis} label="The charge that's left in each cell">
      <div class="bars" class.dense={outcome.duties.size > 60}>
        for cluster in chart.clusters(outcome.duties) {
          <div class="cluster" style.flex-grow={cluster.duties.size}>
            for duty in cluster.duties {
              <div
                class="bar"
                role="presentation"
                class.first={duty.is_at_limit}
                class.picked={selection.picked_cell == duty.serial}
                data-tip="{duty.serial} at {duty.position}: {figures.milliamp_hours(duty.stranded)} mAh"
                on.click={selection.pick(:cell(duty.serial))}
              >
                <span style.height="{@axis.percent(duty.stranded * 1000.0).round_to(1)}%"></span>
              </div>
            }
            if cluster.is_labeled { <span class="along">{cluster.name}</span> }
          </div>
        }
      </div>
    </Plot>
  </section>
}

// The frame of a chart, with a labeled line across it at each tick.
view Plot(axis: Axis, label: Str, children: view()) {
  <div class="plot" role="img" aria-label="{label}. The Cells tab has the figures.">
    for index, tick in axis.ticks() key index {
      <div class="rule" style.bottom="{tick.at}%"><span>{tick.label}</span></div>
    }
    children()
  </div>
}
