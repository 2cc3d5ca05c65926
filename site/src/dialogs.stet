// Which dialog is open.
import ./arrange_view { ArrangeDialog }
import ./paste
import ./paste_view { PasteDialog }
import ./workspace

type Open = paste(initial: Text) | arrange

var open: Open? = none

pub fn paste_cells() { @open = :paste("") }

pub fn edit_tray() { @open = :paste(paste.write_tray(workspace.bench.tray)) }

pub fn arrange() { @open = :arrange }

// A tray that's all new leaves the pack with no cells, so arranging it comes next.
fn after_paste() {
  @open = if workspace.bench.pack.serials().is_empty() { :arrange } else { none }
}

pub view Dialogs() {
  match @open {
    some(:paste(initial)) => <PasteDialog
      initial={initial}
      on.accept={after_paste()}
      on.close={@open = none}
    />
    some(:arrange) => <ArrangeDialog on.close={@open = none}/>
    none => {}
  }
}
