import icons { Icon }
import widgets/shortcuts { Command }
import widgets/toasts
import ../state
import ./other_tabs { warn_nothing_was }

pub type Direction = undo | redo

pub const commands: List<Command<Direction>> = [
  Command { id: Direction.undo, label: "Undo", keys: "mod+z" },
  Command { id: Direction.redo, label: "Redo", keys: "mod+shift+z" },
]

// The change may be out of sight, so this says what it was.
pub fn run(direction: Direction) {
  match direction {
    :undo => if state.can_undo { report(state.undo_step(), "Undid", "undone") }
    :redo => if state.can_redo { report(state.redo_step(), "Redid", "redone") }
  }
}

fn report(step: Text?, did: Str, done: Str) {
  if step is some(change) { toasts.show("{did} {change}.") } else { warn_nothing_was(done) }
}

pub view UndoButtons() {
  <button
    class="ghost icon"
    aria-label="Undo"
    data-tip="Undo"
    disabled={not state.can_undo}
    on.click={run(:undo)}
  >
    <Icon name={icons.undo_2}/>
  </button>
  <button
    class="ghost icon"
    aria-label="Redo"
    data-tip="Redo"
    disabled={not state.can_redo}
    on.click={run(:redo)}
  >
    <Icon name={icons.redo_2}/>
  </button>
}
