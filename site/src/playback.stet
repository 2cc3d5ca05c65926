// Which moment of the discharge is on show.
import ./discharge { Frame }
import ./layout { Id }
import ./readout { Readout }
import ./workspace

pub const last_step = 200
const step_time = 40ms

// It's a share of the run, so that it still means something after the pack has changed.
pub var step: Int = last_step
pub var is_playing = false

pub live is_at_end = @step == last_step

pub live frame: Frame? =
  workspace.run.map(run => run.frames[@step * (run.frames.size - 1) / last_step])

// This is empty while the pack is refused.
pub live readouts: Map<Id, Readout> = if @frame is some(frame)
    and workspace.run is some(run)
    and workspace.outcome is some(outcome) {
  readout.readouts(run, outcome, frame)
} else {
  Map()
}

task play {
  run while @is_playing

  // It goes by the clock, so a large pack that's slow to draw skips steps and takes no longer.
  (first_step, began) = (@step, Clock.monotonic())
  while @step < last_step and workspace.run is not none {
    await sleep(step_time)
    @step = min(last_step, first_step + (Clock.monotonic() - began).ms() / step_time.ms())
  }

  @is_playing = false
}

pub fn toggle() {
  if not @is_playing and @is_at_end { @step = 0 }
  @is_playing = not @is_playing
}

pub fn go_to(step: Int) {
  @is_playing = false
  @step = step.clamp(0, last_step)
}
