// The keyboard: shortcuts for the whole page, and a cursor that works the roof as a pointer does.
import widgets/dialog
import widgets/shortcuts { Command }
import ../rules/shading { Time }
import ../state/editing { Tool }
import ../state/saved
import ../state/viewing
import ./panel_tools

type Shortcut = tool(Tool) | time(Time) | turn | remove | cancel | undo | redo | help

const commands: List<Command<Shortcut>> = [
  Command { id: Shortcut.tool(:rope), label: "Rope", keys: "r" },
  Command { id: Shortcut.tool(:brush), label: "Brush", keys: "b" },
  Command { id: Shortcut.tool(:erase), label: "Erase", keys: "e" },
  Command { id: Shortcut.tool(:panels), label: "Panels", keys: "p" },
  Command { id: Shortcut.time(:morning), label: "Morning", keys: "1" },
  Command { id: Shortcut.time(:noon), label: "Noon", keys: "2" },
  Command { id: Shortcut.time(:afternoon), label: "Afternoon", keys: "3" },
  Command { id: Shortcut.turn, label: "Turn the selected panel", keys: "t" },
  Command { id: Shortcut.remove, label: "Remove the selected panel", keys: "delete" },
  Command { id: Shortcut.cancel, label: "Call off a drag", keys: "escape" },
  Command { id: Shortcut.undo, label: "Undo", keys: "mod+z" },
  Command { id: Shortcut.redo, label: "Redo", keys: "mod+shift+z" },
  Command { id: Shortcut.help, label: "Show these keys", keys: "?" },
]

var listener = shortcuts.Listener()
var shows_help = false

pub fn open_help() { @shows_help = true }

pub fn on_page(key: KeyEvent) {
  shortcut = @listener.press(key, commands) else return

  // Any shortcut calls off a drag, and that's all that Undo then takes back.
  was_dragging = editing.is_dragging
  editing.cancel()
  match shortcut {
    :tool(tool) => editing.choose_tool(tool)
    :time(time) => viewing.show_time(time)
    :turn => panel_tools.turn()
    :remove => editing.remove_selected()
    :cancel => {}
    :undo => if not was_dragging { saved.step_back() }
    :redo => saved.step_forward()
    :help => open_help()
  }
}

pub fn on_roof(key: KeyEvent) {
  match key.key {
    "ArrowLeft" => editing.step_cursor(-1, 0)
    "ArrowRight" => editing.step_cursor(1, 0)
    "ArrowUp" => editing.step_cursor(0, -1)
    "ArrowDown" => editing.step_cursor(0, 1)
    " " | "Enter" => if not key.repeat { editing.press_or_release() }
    else => return
  }

  key.prevent_default()
}

pub view KeyHelp() {
  if @shows_help {
    <dialog.Dialog aria-label="Keys" on.close={@shows_help = false}>
      <div class="stack">
        <h2>"Keys"</h2>
        <p>
          "On the roof, the arrows move a cursor. Space begins a drag, and Space again ends it."
        </p>
        <shortcuts.Sheet commands={commands}/>
        <button on.click={@shows_help = false}>"Close"</button>
      </div>
    </dialog.Dialog>
  }
}
