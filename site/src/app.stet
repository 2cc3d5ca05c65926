// The page's frame, with its toolbar and its keys.
import browser
import icons { Icon }
import uploads
import extra/panes/divider { Divider }
import widgets/dialog
import widgets/menus
import widgets/shortcuts { Command }
import widgets/toasts
import widgets/tooltips
import ./dialogs
import ./examples { Example }
import ./outline_view { Outline }
import ./pack_file
import ./project { Project }
import ./results_view { Results }
import ./selection
import ./workspace

type Shortcut = undo | redo | back_out

const commands: List<Command<Shortcut>> = [
  Command { id: Shortcut.undo, label: "Undo", keys: "mod+z" },
  Command { id: Shortcut.redo, label: "Redo", keys: "mod+shift+z" },
  Command { id: Shortcut.redo, label: "Redo", keys: "mod+y" },
  Command { id: Shortcut.back_out, label: "Let go of what's picked", keys: "escape" },
]

const narrowest_sidebar = 280
const widest_sidebar = 640

var listener = shortcuts.Listener()

fn press(key: KeyEvent) {
  match @listener.press(key, commands) else return {
    :undo => workspace.step_back()
    :redo => workspace.step_forward()
    :back_out => selection.back_out()
  }
}

// `source` is where the project is from, as in "the example".
fn replace_work(project: Project, source: Text) {
  if workspace.has_own_work() {
    is_sure = await dialog.confirm(
      "Replace your cells and pack with {source}?",
      detail: "Only one pack is saved. Undo brings yours back, but not once this page is closed or reloaded.",
      accept: "Replace",
      decline: "Keep my pack",
      is_destructive: true,
    )
    if not is_sure { return }
  }

  selection.clear()
  workspace.replace(project)
  toasts.show("Opened {source}. Undo brings back what you had.")
}

action open_example(example: Example) {
  skip if running

  await replace_work(example.project(), "the example")
}

action open_file(file: File) {
  queue if running

  name = "“{Files.name(file)}”"
  bytes = await Files.read_bytes(file) else {
    dialogs.refuse_file(name, "The browser couldn't read it.")
    return
  }

  project = pack_file.read(bytes) catch refusal {
    dialogs.refuse_file(name, refusal.reason)
    return
  }

  await replace_work(project, name)
}

fn save_file() {
  text = pack_file.write(workspace.current)
  Files.download(File([text], "pack.json"))

  // Groups can be nested too deep by hand, and earlier versions let in some lookalike serial
  // numbers.
  _ = pack_file.read(text) catch refusal {
    toasts.show(
      "The file is saved, but won't open as it is. {refusal.reason}",
      kind: :warning,
      duration: 0s,
    )
  }
}

view Page() {
  <div class="app" on.keydown={press(event)}>
    <Toolbar/>
    <Sidebar/>
    <Results/>
    <dialogs.Dialogs/>
    <dialog.ConfirmDialog/>
    <toasts.ToastList/>
    <tooltips.Tooltips/>
  </div>
}

// It can be widened, for long serial numbers and deep nesting.
view Sidebar() {
  var width = 360
  var width_when_grabbed = 360

  <aside style.--width="{@width}px">
    <Outline/>
    <Divider
      class="divider"
      label="Outline width"
      size={@width}
      least={narrowest_sidebar}
      most={widest_sidebar}
      on.grab={@width_when_grabbed = @width}
      on.move={@width = (@width_when_grabbed + value).clamp(narrowest_sidebar, widest_sidebar)}
    />
  </aside>
}

view Toolbar() {
  <header class="toolbar">
    <img src="/icon.svg" alt="" width="28" height="28"/>
    <h1>"Cells in Series and Parallel"</h1>
    if workspace.is_first_visit {
      <p class="muted hint">"These are example cells. Try the swaps, or paste your own."</p>
    }
    <div class="tools">
      <button
        class="ghost icon"
        aria-label="Undo"
        data-tip="Undo"
        disabled={not workspace.can_undo}
        on.click={workspace.step_back()}
      >
        <Icon name={icons.undo_2}/>
      </button>
      <button
        class="ghost icon"
        aria-label="Redo"
        data-tip="Redo"
        disabled={not workspace.can_redo}
        on.click={workspace.step_forward()}
      >
        <Icon name={icons.redo_2}/>
      </button>
      <menus.Menu class="ghost">
        view label() { "Examples" <Icon name={icons.chevron_down}/> }
        for example in Example.all {
          <menus.MenuItem on.click={open_example(example)}>{example.label}</menus.MenuItem>
        }
      </menus.Menu>
      <uploads.FileButton
        class="ghost"
        multiple={false}
        on.files={for file in value { open_file(file) }}
      >
        <Icon name={icons.folder_open}/>"Open a file"
      </uploads.FileButton>
      <button class="ghost" on.click={save_file()}>
        <Icon name={icons.save}/>"Save to a file"
      </button>
      <button class="primary" on.click={dialogs.paste_cells()}>
        <Icon name={icons.clipboard_paste}/>"Paste cells"
      </button>
    </div>
  </header>
}
