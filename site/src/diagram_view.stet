// The pack as a circuit, with series groups across the page and parallel ones down it.
import icons { Icon }
import ./advice
import ./figures
import ./layout { Group }
import ./playback
import ./selection
import ./wording
import ./workspace

pub view Diagram() {
  <section class="panel" aria-label="Circuit">
    if workspace.run is some(run) and playback.frame is some(frame) {
      <header>
        <Player hours={frame.hours} volts={run.volts_at(frame)}/>
        <ul class="legend">
          <li><i class="load"></i>"Load"</li>
          if playback.is_at_end {
            <li><i class="stranded"></i>"Stranded"</li>
          } else {
            <li><i class="charge"></i>"Charge"</li>
          }
          <li><i class="first"></i>"First to its limit"</li>
        </ul>
      </header>
    }
    <div class="circuit" class.ended={playback.is_at_end}>
      <GroupBox group={workspace.bench.pack} name="Pack" route={[]}/>
    </div>
  </section>
}

view Player(hours: F64, volts: F64) {
  <div class="player">
    <button class="small" on.click={playback.toggle()}>
      if playback.is_playing {
        <Icon name={icons.pause}/>"Pause"
      } else {
        <Icon name={icons.play}/>"Play"
      }
    </button>
    <input
      type="range"
      aria-label="Moment of the discharge"
      aria-valuetext={figures.duration(hours)}
      min="0"
      max={playback.last_step}
      value={playback.step}
      on.input={playback.go_to(value)}
    />
    <span class="clock">"{figures.duration(hours)} · {volts.to_fixed(2)} V"</span>
  </div>
}

view GroupBox(group: Group, name: Text, route: List<Size>) {
  live is_picked = selection.picked == :group(group.number)
  live detail = match playback.readouts.get(:group(group.number)) {
    some(readout) => workspace.amps(readout.amps)
    none => workspace.rating(group)
  }

  <div
    class="group {group.wiring.name}"
    class.faulty={workspace.is_faulty(group.number)}
    class.picked={@is_picked}
  >
    <button
      class="plain name"
      aria-label="{name}, {wording.makeup(group)}, {@detail}"
      aria-pressed={@is_picked}
      on.click={selection.pick(:group(group.number))}
    >
      <b>{name}</b> " {@detail}"
    </button>
    if group.parts.is_empty() { <span class="nothing">"Empty"</span> }
    for index, part in group.parts key index {
      <div class="branch">
        match part {
          :cell(serial) => <Battery serial={serial}/>
          :group(inner) => <GroupBox
            group={inner}
            name={workspace.bench.pack.position(route + [index])}
            route={route + [index]}
          />
        }
      </div>
    }
  </div>
}

view Battery(serial: Text) {
  live readout = playback.readouts.get(:cell(serial))
  live is_picked = selection.picked_cell == serial

  cell = workspace.bench.tray.get(serial) else return

  <button
    class="plain battery"
    class.first={@readout?.is_first else false}
    class.picked={@is_picked}
    class.proposed={advice.pointed_at.has(serial)}
    aria-pressed={@is_picked}
    on.click={selection.pick(:cell(serial))}
  >
    if @readout is some(now) and now.level is some(level) {
      <span class="fill" style.width="{level * 100.0}%"></span>
      <span class="reserve" style.width="{workspace.conditions.limit}%"></span>
      <b>{serial}</b>
      <span class="level">{figures.percent(level)}</span>
      <span class="meter">
        <span style.width="{max(0.0, now.amps / workspace.peak_amps) * 100.0}%"></span>
      </span>
      <span class="amps">{workspace.amps(now.amps)}</span>
    } else {
      <b>{serial}</b>
      <span class="rating">{figures.volts(cell.nominal)}</span>
    }
  </button>
}
