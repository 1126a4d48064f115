// The controls that pin a mark to a count.
import icons { Icon }
import widgets/toasts
import ../reasons
import ../rules/dance_file { Count, letter }
import ../rules/edits
import ../rules/piece { ticks_per_count }
import ../rules/quantities { Quantity }
import ../studio
import ../words
import ./field { NumberInput, refuse }

// While a mark isn't pinned, its field is empty and shows when the leader happens to pass.
pub view PinField(file: Size, mark: Size, label: Str) {
  // A press on the button may leave the field, and so enter a count, which its click mustn't undo.
  var has_entered = false

  pin = (studio.piece.files.get(file)?.marks.get(mark) else return).pin

  <span class="pin" class.pinned={pin is not none}>
    <NumberInput
      inputmode="numeric"
      aria-label={label}
      placeholder={words.count(arrival(file, mark))}
      saved={pin.map(count => "{count}") else ""}
      on.enter={
        @has_entered = true
        read_pin(file, mark, label, value)
      }
    />
    <button
      class="ghost icon small"
      aria-label="{label} is pinned"
      aria-pressed={pin is not none}
      data-tip={if pin is not none { "Unpin" } else { "Pin to the nearest count" }}
      on.pointerdown={@has_entered = false}
      on.click={if event.click_count == 0 or not @has_entered { toggle_pin(file, mark, label) }}
    >
      <Icon name={icons.pin}/>
    </button>
  </span>
}

fn arrival(file: Size, mark: Size) -> Int {
  studio.walks[file].arrival(0, studio.pattern.tracks[file].marks_along[mark])
}

fn read_pin(file: Size, mark: Size, label: Str, typed: Str) {
  if typed.is_blank() { return set_pin(file, mark, label, none) }
  count: Count = Quantity.count.read(typed) else return refuse(Quantity.count.refusal(label))
  set_pin(file, mark, label, count)
}

fn toggle_pin(file: Size, mark: Size, label: Str) {
  if studio.piece.files[file].marks[mark].pin is not none {
    return set_pin(file, mark, label, none)
  }

  nearest = Count.of((arrival(file, mark) + ticks_per_count / 2) / ticks_per_count)
    else return toasts.show("A pin can’t be later than count 999.")
  set_pin(file, mark, label, nearest)
}

fn set_pin(file: Size, mark: Size, label: Str, count: Count?) {
  studio.save(
    edits.pin(studio.piece, file, mark, count) else return explain(file, mark, label, count)
  )
}

fn explain(index: Size, mark: Size, label: Str, count: Count?) {
  file = studio.piece.files[index]
  if count is some(pin) and file.holds.first_where(it => it.covers(pin)) is some(hold) {
    return refuse("{label}: {reasons.no_pin_in(hold)}")
  }

  after = file.marks[..mark].filter_map(it => it.pin).last().map(pin => Int(pin)) else file.entry()
  before =
    file.marks[mark + 1..].filter_map(it => it.pin).first().map(pin => " and before count {pin}")
  refuse("{label}: Mark {letter(mark)} has to come after count {after}{before else ""}.")
}
