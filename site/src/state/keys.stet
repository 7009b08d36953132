// The keyboard's shortcuts.
import widgets/shortcuts { Command }

import ./days
import ./drawing
import ./game
import ./mind

pub type Shortcut = play | undo | redo | dismiss

pub const commands = [
  Command { id: Shortcut.play, label: "Let the days pass", keys: "p" },
  Command { id: Shortcut.undo, label: "Undo", keys: "mod+z" },
  Command { id: Shortcut.redo, label: "Redo", keys: "mod+shift+z" },
  Command { id: Shortcut.dismiss, label: "Close beliefs", keys: "escape" },
]

var listener = shortcuts.Listener()

pub fn press(event: KeyEvent) {
  shortcut = @listener.press(event, commands) else return
  match shortcut {
    :play => days.play()
    :undo => game.step_back()
    :redo => game.step_forward()
    :dismiss => {
      drawing.cancel()
      mind.close()
    }
  }
}
