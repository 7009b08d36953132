// The keyboard's shortcuts, and what a held key does.
import widgets/shortcuts { Command }

import ../rules/hit { Target }
import ./days
import ./drawing
import ./game
import ./mind

pub type Shortcut = play | undo | redo | dismiss

pub const commands = [
  Command { id: Shortcut.play, label: "Let the days pass", keys: "p" },
  Command { id: Shortcut.undo, label: "Undo", keys: "mod+z" },
  Command { id: Shortcut.redo, label: "Redo", keys: "mod+shift+z" },
  Command { id: Shortcut.dismiss, label: "Close beliefs", keys: "escape" },
]

var listener = shortcuts.Listener()

pub fn press(event: KeyEvent) {
  shortcut = @listener.press(event, commands) else return
  match shortcut {
    :play => days.play()
    :undo => game.step_back()
    :redo => game.step_forward()
    :dismiss => {
      drawing.cancel()
      mind.close()
    }
  }
}

// A key that's held on a plot or an islander taps it once.
pub fn tap_once(event: KeyEvent, target: Target) {
  if not event.repeat { drawing.tap(target) }
}

// The browser presses a button again and again under a held Enter, though not under Space.
pub fn press_button_once(event: KeyEvent) {
  if event.repeat and event.key == "Enter" { event.prevent_default() }
}
