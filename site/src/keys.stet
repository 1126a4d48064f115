// The keyboard's shortcuts. Each is also in its button's tooltip.
import widgets/shortcuts { Command }
import ./playback
import ./studio
import ./views/floor

type Action = undo | redo | play | back | forward | let_go

live undo_and_redo: List<Command<Action>> = [
  Command { id: Action.undo, label: "Undo", keys: "mod+z" },
  Command { id: Action.redo, label: "Redo", keys: "mod+shift+z" },
]

live commands = @undo_and_redo + [
  Command { id: Action.play, label: "Play or pause", keys: "p" },
  Command { id: Action.back, label: "Back a count", keys: "," },
  Command { id: Action.forward, label: "On a count", keys: "." },
  Command { id: Action.let_go, label: "Drop what's being dragged or drawn", keys: "escape" },
]

var listener = shortcuts.Listener()

pub fn press(event: KeyEvent) { run(@listener.press(event, @commands) else return, event) }

// The browser's own undo would put back the text of a number that has been entered, and not the
// piece. So in a number's field, Undo's and Redo's keys work as they do elsewhere, unless it's
// being typed in. Then Undo's takes back the typing, and Redo's does nothing.
pub fn press_in_field(event: KeyEvent, is_typing: Bool, take_back: fn()) {
  if not event.in_text_field { return }
  pressed = @listener.press(KeyEvent { ..event, in_text_field: false }, @undo_and_redo) else return
  if not is_typing { run(pressed, event) } else if pressed == :undo { take_back() }
}

fn run(pressed: Action, event: KeyEvent) {
  match pressed {
    :undo => studio.go_back()
    :redo => studio.go_forward()
    :play => if not event.repeat { playback.toggle() }
    :back => playback.step_back()
    :forward => playback.step_forward()
    :let_go => floor.let_go()
  }
}
