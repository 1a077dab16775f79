// The keyboard's shortcuts.
import widgets/shortcuts { Command }
import ./player
import ./studio

pub type Shortcut = play | hold | restart | undo | redo

pub const commands: List<Command<Shortcut>> = [
  Command { id: :play, label: "Play or pause", keys: "p" },
  Command { id: :hold, label: "Hold the lock, or let it go", keys: "h" },
  Command { id: :restart, label: "Restart from unison", keys: "r" },
  Command { id: :undo, label: "Undo", keys: "mod+z" },
  Command { id: :redo, label: "Redo", keys: "mod+shift+z" },
]

var listener = shortcuts.Listener()

pub fn press(event: KeyEvent) {
  // Stet counts a list as a text field, and would leave it every letter, so that R picked Rain.
  // This page has no real text field.
  shortcut = @listener.press(KeyEvent { ..event, in_text_field: false }, commands) else return
  match shortcut {
    :undo => studio.undo()
    :redo => studio.redo()

    // A key that's held down shouldn't make the music stutter.
    :play | :hold | :restart if event.repeat => {}
    :play => player.toggle_play(player.status)
    :hold => player.toggle_hold(player.status)
    :restart => player.go_to(0)
  }
}
