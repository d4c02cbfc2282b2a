// The keyboard's shortcuts, which are enough to get through a whole testimony.
import widgets/dialog
import widgets/shortcuts { Command }
import ../desk
import ./doubt_menu { open_next_doubt }
import ./toolbar

type Shortcut = convert_next | next_doubt | fair_copy | undo | redo | help

const commands = [
  Command { id: Shortcut.convert_next, label: "Convert the next sentence", keys: "n" },
  Command { id: Shortcut.next_doubt, label: "Open the next word to decide", keys: "d" },
  Command { id: Shortcut.fair_copy, label: "Switch to or from the fair copy", keys: "f" },
  Command { id: Shortcut.undo, label: "Undo", keys: "mod+z" },
  Command { id: Shortcut.redo, label: "Redo", keys: "mod+shift+z" },
  Command { id: Shortcut.help, label: "Show these keys", keys: "?" },
]

var listener = shortcuts.Listener()
var shows_keys = false

pub fn show_keys() { @shows_keys = true }

pub fn press(key: KeyEvent) {
  shortcut = @listener.press(key, commands) else return
  if shortcut is :convert_next | :next_doubt { toolbar.show(:draft) }
  match shortcut {
    :convert_next => toolbar.convert_next()
    :next_doubt => open_next_doubt()
    :fair_copy => toolbar.show(if toolbar.paper == :draft { :fair_copy } else { :draft })
    :undo => desk.undo()
    :redo => desk.redo()
    :help => show_keys()
  }
}

pub view KeysDialog() {
  if not @shows_keys { return }
  <dialog.Dialog aria-label="Keys" on.close={@shows_keys = false}>
    <form on.submit={@shows_keys = false}>
      <h2>"Keys"</h2>
      <shortcuts.Sheet commands={commands}/>
      <footer><button>"Close"</button></footer>
    </form>
  </dialog.Dialog>
}
