// The keyboard's shortcuts. Each is also in its button's tooltip.
import widgets/shortcuts { Command }
import ./gestures
import ./playback
import ./studio

pub type Action = undo | redo | play | back | forward | let_go

live undo_and_redo: List<Command<Action>> = [
  Command { id: Action.undo, label: "Undo", keys: "mod+z" },
  Command { id: Action.redo, label: "Redo", keys: "mod+shift+z" },
]

live commands = @undo_and_redo + [
  Command { id: Action.play, label: "Play or pause", keys: "p" },
  Command { id: Action.back, label: "Back a count", keys: "," },
  Command { id: Action.forward, label: "On a count", keys: "." },
  Command { id: Action.let_go, label: "Drop what's being dragged or drawn", keys: "escape" },
]

var listener = shortcuts.Listener()

pub fn press(event: KeyEvent) { run(@listener.press(event, @commands) else return, event) }

// The listener leaves Undo's and Redo's keys to any text field that they're pressed in, so `press`
// never hears those. To take them from the browser, it's told that they were pressed outside one.
pub fn undo_or_redo_in_field(event: KeyEvent) -> Action? {
  if not event.in_text_field { return none }
  @listener.press(KeyEvent { ..event, in_text_field: false }, @undo_and_redo)
}

pub fn run(pressed: Action, event: KeyEvent) {
  match pressed {
    :undo => studio.go_back()
    :redo => studio.go_forward()
    :play => if not event.repeat { playback.toggle() }
    :back => playback.step_back()
    :forward => playback.step_forward()
    :let_go => gestures.let_go()
  }
}
