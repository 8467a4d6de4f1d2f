// The keyboard shortcuts, and the dialog that lists them.
import icons { Icon }
import widgets/dialog
import widgets/shortcuts { Command }
import ./clock
import ./history
import ./studio { Tool }

type Action = pick(Tool) | mirror | step_size(Int) | drop_stroke | undo | redo | pause | help

const commands: List<Command<Action>> = [
  Command { id: :pick(:brush), label: "Brush", keys: "b" },
  Command { id: :pick(:circle), label: "Circle", keys: "c" },
  Command { id: :pick(:fill), label: "Fill", keys: "f" },
  Command { id: :pick(:road), label: "Road", keys: "r" },
  Command { id: :pick(:eraser), label: "Eraser", keys: "e" },
  Command { id: :pick(:look), label: "Look", keys: "l" },
  Command { id: :mirror, label: "Mirror on or off", keys: "m" },
  Command { id: :step_size(-1), label: "Narrower brush", keys: "[" },
  Command { id: :step_size(1), label: "Wider brush", keys: "]" },
  Command { id: :drop_stroke, label: "Drop this stroke", keys: "escape" },
  Command { id: :undo, label: "Undo", keys: "mod+z" },
  Command { id: :redo, label: "Redo", keys: "mod+shift+z" },
  Command { id: :pause, label: "Pause or play", keys: "p" },
  Command { id: :help, label: "Show these keys", keys: "?" },
]

var listener = shortcuts.Listener()
var shows_help = false

pub fn hear(event: KeyEvent) {
  chosen = @listener.press(event, commands) else return
  match chosen {
    :pick(tool) => studio.pick_tool(tool)
    :mirror => studio.set_mirrored(not studio.is_mirrored)
    :step_size(steps) => studio.step_size(steps)
    :drop_stroke => studio.cancel()
    :undo => studio.step_back()
    :redo => history.step_forward()
    :pause => clock.toggle_pause()
    :help => @shows_help = true
  }
}

pub view KeysButton() {
  <button
    class="ghost icon wide-only"
    aria-label="Keys"
    data-tip="Keys"
    on.click={@shows_help = true}
  >
    <Icon name={icons.keyboard}/>
  </button>
  if @shows_help {
    <dialog.Dialog aria-labelledby="keys-title" on.close={@shows_help = false}>
      <h2 id="keys-title">"Painting by keyboard"</h2>
      <p>
        "Tab to the land. The arrows move the brush, and Space puts it down and lifts it. "
        "Circle works the same way, and [ and ] change its length. "
        "To aim more finely, press Shift+Tab from the land, and zoom with + and -."
      </p>
      <shortcuts.Sheet commands={commands}/>
      <footer><button on.click={@shows_help = false}>"Close"</button></footer>
    </dialog.Dialog>
  }
}
