// The project that's open, and all that follows from it. Every change goes through here, so that
// it's saved and can be undone.
import storage
import extra/undo
import ./bench { Bench }
import ./circuit { Circuit }
import ./discharge { Conditions, Run }
import ./examples { Example }
import ./figures
import ./layout { Group }
import ./outcome { Outcome }
import ./project { Project }
import ./tray_change

var history = undo.History<Project>.new(max_steps: 100)

// The fields start afresh when this changes, so that no bad entry is left over from another pack.
pub var times_replaced = 0

// The cells that the latest change rejected, and so took out of the pack.
pub var just_rejected = List<Text>()

// Earlier versions of the page saved here, where a crash could take the last minute's work.
live earlier = storage.slot("project", Example.module.project())

// An Undo here would erase another tab's work, so its changes end the history.
live store =
  storage.slot("project", @earlier.value, area: :unsent, on.outside_change: forget_changes())

fn forget_changes() {
  @history.clear()
  @just_rejected = []
}

pub live current = @store.value
pub live bench = @store.value.bench
pub live conditions = @store.value.conditions
pub live faults = circuit.faults(@bench.pack, @bench.tray)

// There's no run, and so nothing to show or to print, while the pack is refused.
pub live run: Run? = Circuit.of(@bench).map(sound => Run.of(sound, @conditions))
pub live outcome: Outcome? = @run.map(each => Outcome.of(each))

pub live peak_amps = @outcome?.peak_amps() else 1.0

pub live is_first_visit = @store.found is none and @earlier.found is none
pub live is_unreadable = @store.is_unreadable or (@store.found is none and @earlier.is_unreadable)
pub live can_undo = @history.can_undo()
pub live can_redo = @history.can_redo()

// Every current has the same number of decimals, which is enough to tell the cells apart.
pub fn amps(current: F64) -> Text { "{figures.decimals(current, @peak_amps)} A" }

pub fn is_faulty(group: Int) -> Bool { @faults.any(fault => fault.group() == group) }

// A group's nominal voltage, which it only has if there's no fault inside it.
pub fn rating(group: Group) -> Text {
  if group.numbers().any(number => is_faulty(number)) { return "refused" }
  figures.volts(circuit.nominal(:group(group), @bench.tray))
}

// Whether the tray or the pack is anything but an example's.
pub fn has_own_work() -> Bool {
  Example.all.all(
    example => not Project { ..example.project(), conditions: @conditions }.is_same(@store.value)
  )
}

fn open(project: Project) {
  if project.is_same(@store.value) { return }
  @history.record(@store.value)
  go_on_to(project)
}

fn go_on_to(project: Project) {
  @just_rejected = tray_change.rejected_from_pack(@bench, project.bench)
  @store.set(project)
}

// Opens an example or a file.
pub fn replace(project: Project) {
  open(project)
  @just_rejected = []
  @times_replaced += 1
}

// Makes a change to the bench, as one step for Undo.
pub fn change<R: Owned>(make_change: fn(edit Bench) -> R) -> R {
  var changed = copy @bench
  answer = make_change(edit changed)
  open(Project { bench: changed, conditions: @conditions })
  answer
}

pub fn set_conditions(conditions: Conditions) { open(Project { bench: @bench, conditions }) }

pub fn step_back() {
  var project = copy @store.value
  if @history.undo(edit project) { go_on_to(project) }
}

pub fn step_forward() {
  var project = copy @store.value
  if @history.redo(edit project) { go_on_to(project) }
}
