// The controls that pin a mark to a count.
import icons { Icon }
import ../rules/dance_file { Count }
import ../rules/edits
import ../rules/piece
import ../rules/quantities { Quantity }
import ../studio
import ../words
import ./typing { NumberWithButton }

// While a mark isn't pinned, its field is empty and shows when the leader happens to pass.
pub view PinField(file: Size, mark: Size, label: Str) {
  pin = (studio.piece.files.get(file)?.marks.get(mark) else return).pin

  <span class="pin" class.pinned={pin is not none}>
    <NumberWithButton
      label={label}
      saved={pin.map(count => "{count}") else ""}
      placeholder={words.count(arrival(file, mark))}
      on.enter={read_pin(file, mark, label, value)}
      on.press={toggle_pin(file, mark, label)}
      class="ghost icon small"
      aria-label="{label} is pinned"
      aria-pressed={pin is not none}
      data-tip={if pin is not none { "Unpin" } else { "Pin to the nearest count" }}
    >
      <Icon name={icons.pin}/>
    </NumberWithButton>
  </span>
}

fn arrival(file: Size, mark: Size) -> Int {
  studio.walks[file].arrival(0, studio.pattern.tracks[file].marks_along[mark])
}

// A field that's cleared unpins its mark.
fn read_pin(file: Size, mark: Size, label: Str, typed: Str) {
  _ = studio.attempt(field: label, () => {
    count: Count? = if typed.is_blank() { none } else { Quantity.count.read(typed) }
    edits.pin(studio.piece, file, mark, count)
  })
}

fn toggle_pin(file: Size, mark: Size, label: Str) {
  _ = studio.attempt(field: label, () => {
    if studio.piece.files[file].marks[mark].pin is none {
      edits.pin_near(studio.piece, file, mark, arrival(file, mark))
    } else {
      edits.pin(studio.piece, file, mark, none)
    }
  })
}
