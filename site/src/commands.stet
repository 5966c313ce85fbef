// What the keyboard can do.
import widgets/shortcuts { Command }
import ./rules/tools { Brush, Tool }
import ./state/edits
import ./state/history
import ./state/pointer
import ./state/selection

// An arrow key moves the selected object this far.
const nudge = 10

pub type Order = choose(Tool) | move(dx: Int, dy: Int) | remove | escape | undo | redo

const for_selection: List<Command<Order>> = [
  Command { id: :move(-nudge, 0), label: "Move it left", keys: "left" },
  Command { id: :move(nudge, 0), label: "Move it right", keys: "right" },
  Command { id: :move(0, -nudge), label: "Move it farther", keys: "up" },
  Command { id: :move(0, nudge), label: "Move it nearer", keys: "down" },
  Command { id: :remove, label: "Remove it", keys: "delete" },
  Command { id: :remove, label: "Remove it", keys: "backspace" },
]

const general: List<Command<Order>> = [
  Command { id: :escape, label: "Let go", keys: "escape" },
  Command { id: :undo, label: "Undo", keys: "mod+z" },
  Command { id: :redo, label: "Redo", keys: "mod+shift+z" },
  Command { id: :redo, label: "Redo", keys: "mod+y" },
] + Tool.all.map(tool => Command { id: Order.choose(tool), label: tool.label, keys: tool.keys })

var listener = shortcuts.Listener()

pub fn hear(event: KeyEvent) {
  commands = if pointer.subject is none { general } else { general + for_selection }
  order = @listener.press(event, commands) else return
  match order {
    :choose(tool) => pointer.set_brush(Brush { ..pointer.brush, tool })
    :move(dx, dy) => edits.move(dx, dy)
    :remove => edits.remove()
    :escape => if pointer.is_pressed { pointer.give_up() } else { selection.select(none) }
    :undo => history.undo()
    :redo => history.redo()
  }
}

// A slider needs the arrow keys for itself.
pub fn keep_arrows(event: KeyEvent) {
  if event.key.starts_with("Arrow") { event.stop_propagation() }
}
