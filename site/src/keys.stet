// The keyboard's shortcuts, and the help that lists them.
import widgets/dialog
import widgets/shortcuts { Command }
import ./editor
import ./floor { grid }
import ./playback
import ./session

type Action =
  | undo
  | redo
  | help
  | play
  | forward
  | back
  | done
  | turn
  | remove
  | cancel
  | nudge(Int, Int)

const anywhere: List<Command<Action>> = [
  Command { id: :undo, label: "Undo", keys: "mod+z" },
  Command { id: :redo, label: "Redo", keys: "mod+shift+z" },
  Command { id: :help, label: "Help", keys: "?" },
]

const while_planning: List<Command<Action>> = [
  Command { id: :play, label: "Play or pause", keys: "p" },
  Command { id: :forward, label: "Look at the next step", keys: "n" },
  Command { id: :back, label: "Look at the step before", keys: "b" },
  Command { id: :done, label: "Mark the next step done", keys: "d" },
]

const while_drawing: List<Command<Action>> = [
  Command { id: :turn, label: "Turn the picked cabinet", keys: "t" },
  Command { id: :remove, label: "Remove what's picked", keys: "delete" },
  Command { id: :cancel, label: "Drop the drag or the tool", keys: "escape" },
]

// Other controls use the arrows too, so these only work while the focus is in the drawing.
const arrows: List<Command<Action>> = [
  Command { id: :nudge(0, -grid), label: "Nudge it north", keys: "up" },
  Command { id: :nudge(grid, 0), label: "Nudge it east", keys: "right" },
  Command { id: :nudge(0, grid), label: "Nudge it south", keys: "down" },
  Command { id: :nudge(-grid, 0), label: "Nudge it west", keys: "left" },
]

const planning_keys = while_planning + anywhere
const drawing_keys = while_drawing + arrows

var listener = shortcuts.Listener()
var shows_help = false

pub fn show_help() { @shows_help = true }

pub fn press(event: KeyEvent) {
  commands = if editor.is_drawing { while_drawing + anywhere } else { planning_keys }
  chosen = @listener.press(event, commands) else return

  // A key that's held a little too long mustn't tick off steps that haven't been made.
  if not (event.repeat and chosen == :done) { run(chosen) }
}

pub fn press_on_floor(event: KeyEvent) {
  if not editor.is_drawing or editor.picked is none { return }
  chosen = @listener.press(event, arrows) else return
  event.stop_propagation()
  run(chosen)
}

fn run(chosen: Action) {
  match chosen {
    :undo => session.undo_last()
    :redo => session.redo_last()
    :help => show_help()
    :play => playback.toggle()
    :forward => playback.step_forward()
    :back => playback.step_back()
    :done => playback.mark_done()
    :turn => editor.turn()
    :remove => editor.remove()
    :cancel => editor.choose_tool(:select)
    :nudge(dx, dy) => editor.nudge(dx, dy)
  }
}

pub view Help() {
  if not @shows_help { return }

  <dialog.Dialog class="help" aria-label="Help" on.close={@shows_help = false}>
    <h2 tabindex="-1" autofocus>"How it works"</h2>
    <ol>
      <li>
        <strong>"Draw"</strong>
        " the room, its weak spots and its cabinets, with their weights and wheels."
      </li>
      <li>
        <strong>"Click a cabinet"</strong>
        " under Plan to get it out, or to pin one that's too fragile to shift."
      </li>
      <li>
        <strong>"Play"</strong>" the plan to see it through, and tick off each step as you make it."
      </li>
      <li>
        <strong>"Change the helpers"</strong>
        " at any time, and it's replanned from where things stand."
      </li>
    </ol>
    <p class="muted">
      "A cabinet is moved only if a person can walk up to it, unless the room for a person is 0. A step that passes nearer to something than the margin is marked as tight. A weak spot's limit is for all the cabinets on it at once, and doesn't count the people."
    </p>
    <div class="columns">
      <div><h3>"Keys"</h3><shortcuts.Sheet commands={planning_keys}/></div>
      <div><h3>"While drawing"</h3><shortcuts.Sheet commands={drawing_keys}/></div>
    </div>
    <footer><button class="primary" on.click={@shows_help = false}>"Close"</button></footer>
  </dialog.Dialog>
}
