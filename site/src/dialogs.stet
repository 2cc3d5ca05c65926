// Which dialog is open.
import widgets/dialog
import ./arrange_view { ArrangeDialog }
import ./paste
import ./paste_view { PasteDialog }
import ./workspace

type Open = paste(initial: Text) | add_cells | arrange | refused_file(name: Text, reason: Text)

var open: Open? = none

pub fn paste_cells() { @open = :paste("") }

pub fn edit_tray() { @open = :paste(paste.write_tray(workspace.bench.tray)) }

pub fn add_cells() { @open = :add_cells }

pub fn arrange() { @open = :arrange }

pub fn refuse_file(name: Text, reason: Text) { @open = :refused_file(name, reason) }

// A tray that's all new leaves the pack with no cells, so arranging it comes next. That's not so
// if a correction has rejected them.
fn after_paste() {
  is_new = workspace.bench.pack.serials().is_empty() and workspace.just_rejected.is_empty()
  @open = if is_new { :arrange } else { none }
}

pub view Dialogs() {
  match @open {
    some(:paste(initial)) => <PasteDialog
      purpose={:replace}
      initial={initial}
      on.accept={after_paste()}
      on.close={@open = none}
    />
    some(:add_cells) => <PasteDialog
      purpose={:add}
      initial=""
      on.accept={@open = none}
      on.close={@open = none}
    />
    some(:arrange) => <ArrangeDialog on.close={@open = none}/>
    some(:refused_file(name, reason)) => <RefusedFile name={name} reason={reason}/>
    none => {}
  }
}

view RefusedFile(name: Text, reason: Text) {
  <dialog.AlertDialog
    aria-label="File refused"
    style.overflow-wrap="anywhere"
    on.close={@open = none}
  >
    <form on.submit={@open = none}>
      <h2>"{name} can't be opened"</h2>
      <p>{reason}</p>
      <footer><button class="primary">"Close"</button></footer>
    </form>
  </dialog.AlertDialog>
}
