// The shortcuts, and the help that lists them.
import widgets/dialog
import widgets/shortcuts { Command }
import ./editing
import ./kit { Tool }

type Action = pick(Tool) | undo | redo | help

const commands: List<Command<Action>> = [
  Command { id: Action.pick(:brush), label: "Brush", keys: "b" },
  Command { id: Action.pick(:pin), label: "Pin", keys: "p" },
  Command { id: Action.pick(:eraser), label: "Eraser", keys: "e" },
  Command { id: Action.undo, label: "Undo", keys: "mod+z" },
  Command { id: Action.redo, label: "Redo", keys: "mod+shift+z" },
  Command { id: Action.help, label: "Help", keys: "?" },
]

var listener = shortcuts.Listener()
var shows_help = false

pub fn show_help() { @shows_help = true }

pub fn run_shortcut(event: KeyEvent) {
  chosen = @listener.press(event, commands) else return
  match chosen {
    :pick(tool) => kit.pick_tool(tool)
    :undo => editing.undo()
    :redo => editing.redo()
    :help => show_help()
  }
}

pub view Help() {
  if not @shows_help { return }
  <dialog.Dialog aria-label="How it works" on.close={@shows_help = false}>
    <div class="stack">
      <h2>"Your line makes its own room"</h2>
      <ul>
        <li>"No two lines ever cross, however fast you go."</li>
        <li>"Anything inside a closed loop stays inside it."</li>
        <li>
          "If a push would move a pin, or there's no room left, the brush stops and the old lines hold."
        </li>
      </ul>
      <p class="muted">
        "To paint with keys, tab to the floor, steer with the arrows and hold Space."
      </p>
      <shortcuts.Sheet commands={commands}/>
      <button class="primary" on.click={@shows_help = false}>"Keep painting"</button>
    </div>
  </dialog.Dialog>
}
