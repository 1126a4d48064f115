// The chosen file's marks on the stage. The stage hears the pointer for them, and they hear the
// keys.
import ../frame { Frame }
import ../rules/dance_file { letter }
import ../rules/stage { grid }
import ../rules/vector { Vector }
import ../shaping
import ../studio

pub view Handles(index: Size, fit: Frame) {
  file = studio.piece.files.get(index) else return

  for i, mark in file.marks key i {
    <g
      id="mark-{i}"
      class="handle ribbon-{file.ribbon.name}"
      transform="translate({fit.point(Vector.of(mark.spot))})"
      tabindex="0"
      role="button"
      aria-label="Mark {letter(i)}"
      aria-pressed={studio.chosen_mark == i}
      on.focus={if not shaping.is_pulling { studio.choose(file.ribbon, mark: i) }}
      on.keydown={press_key(event, index, i)}
    >
      <g class="grip">
        <rect x="-10" y="-10" width="20" height="20" rx="3" transform="rotate(45)"/>
        <text>{letter(i)}</text>
        if i == 0 {
          <Flag text="enter {file.entry()}"/>
        } else if mark.pin is some(pin) {
          <Flag text="count {pin}"/>
        }
      </g>
    </g>
  }
}

view Flag(text: Str) {
  <g class="flag" transform="translate(0 -30)">
    <rect x="-36" y="-11" width="72" height="22" rx="11"/>
    <text>{text}</text>
  </g>
}

fn press_key(event: KeyEvent, file: Size, mark: Size) {
  if event.ctrl or event.meta or event.alt or shaping.is_pulling { return }
  step = if event.shift { 10 * grid } else { grid }
  studio.choose(studio.piece.files[file].ribbon, mark: mark)
  match event.key {
    "ArrowLeft" => shaping.nudge(file, mark, -step, 0)
    "ArrowRight" => shaping.nudge(file, mark, step, 0)
    "ArrowUp" => shaping.nudge(file, mark, 0, step)
    "ArrowDown" => shaping.nudge(file, mark, 0, -step)
    "+" => if not event.repeat { shaping.add_after(file, mark) }
    "Delete" | "Backspace" => if not event.repeat { shaping.remove(file, mark) }
    else => return
  }

  event.prevent_default()
  event.stop_propagation()
}
