// The commands that act on the plan as a whole.
import icons { Icon }
import widgets/shortcuts { Command }
import ./links
import ./plan { Plan }
import ./planner

type Shortcut = undo | redo | cancel

const commands = [
  Command { id: Shortcut.undo, label: "Undo", keys: "mod+z" },
  Command { id: Shortcut.redo, label: "Redo", keys: "mod+shift+z" },
  Command { id: Shortcut.redo, label: "Redo", keys: "mod+y" },
  Command { id: Shortcut.cancel, label: "Cancel a drag", keys: "escape" },
]

var listener = shortcuts.Listener()

pub fn press(event: KeyEvent) {
  shortcut = @listener.press(event, commands) else return
  match shortcut {
    :undo => planner.undo()
    :redo => planner.redo()
    :cancel => planner.drop_draft()
  }
}

pub view Toolbar() {
  <div class="toolbar">
    <button
      class="ghost icon"
      aria-label="Undo"
      data-tip="Undo"
      disabled={not planner.can_undo}
      on.click={planner.undo()}
    >
      <Icon name={icons.undo_2}/>
    </button>
    <button
      class="ghost icon"
      aria-label="Redo"
      data-tip="Redo"
      disabled={not planner.can_redo}
      on.click={planner.redo()}
    >
      <Icon name={icons.redo_2}/>
    </button>
    <button
      class="ghost"
      data-tip="Go back to the example stand"
      disabled={planner.settled == Plan.example()}
      on.click={planner.open(Plan.example())}
    >
      <Icon name={icons.rotate_ccw}/>"Start over"
    </button>
    <button on.click={links.copy_link()}><Icon name={icons.link}/>"Copy link"</button>
  </div>
}
