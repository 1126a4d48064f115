// The keyboard's shortcuts. Each is also in its button's tooltip.
import widgets/shortcuts { Command }
import ./playback
import ./studio
import ./views/floor

type Action = undo | redo | play | back | forward | let_go

live commands = [
  Command { id: Action.undo, label: "Undo", keys: "mod+z" },
  Command { id: Action.redo, label: "Redo", keys: "mod+shift+z" },
  Command { id: Action.play, label: "Play or pause", keys: "p" },
  Command { id: Action.back, label: "Back a count", keys: "," },
  Command { id: Action.forward, label: "On a count", keys: "." },
  Command { id: Action.let_go, label: "Drop what's being dragged or drawn", keys: "escape" },
]

var listener = shortcuts.Listener()

pub fn press(event: KeyEvent) {
  pressed = @listener.press(event, @commands) else return
  match pressed {
    :undo => studio.go_back()
    :redo => studio.go_forward()
    :play => if not event.repeat { playback.toggle() }
    :back => playback.step_back()
    :forward => playback.step_forward()
    :let_go => floor.let_go()
  }
}
