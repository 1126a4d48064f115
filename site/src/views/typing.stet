// How typing a number begins, ends and is taken back.
//
// At rest, a field shows what's saved. Typing begins with the first change to its text, and lies
// over what's saved until it ends, when it's entered. A field that's saved by itself ends it at
// Enter, or when it or the page is left. A form ends it when it's sent. While it lasts, Undo's keys
// take all of it back, and Redo's do nothing. At rest, both do what they do elsewhere.
//
// A dancer's name and a refit's size are no part of this, and keep the browser's own undo.
import browser
import ../keys

// T is the text of one field, or those of a whole form.
pub type Typing<T: Copy + Owned> { typed: T? }

pub fn Typing.new() -> Typing<T> { Typing { typed: none } }

pub fn Typing.shown(self, saved: T) -> T { @typed else saved }

pub fn Typing.change(edit self, take typed: T) { @typed = typed }

// Returns what's to be entered.
pub fn Typing.end(edit self, saved: T) -> T { @typed.take() else saved }

// The browser's own undo would put back the text of a number that has been entered, and not the
// piece, so it never gets these keys. Typing that's taken back hasn't ended, so that pressing them
// once too often can't undo an earlier change.
pub fn Typing.after_key(self, event: KeyEvent, saved: T) -> Typing<T> {
  pressed = keys.undo_or_redo_in_field(event) else return self
  if @typed is none { keys.run(pressed, event) }
  if @typed is not none and pressed == :undo { Typing { typed: saved } } else { self }
}

// Every number that's saved by itself is typed in one of these. It passes on what's entered, unless
// that's the `saved` text.
pub view NumberInput(saved: Str, on.enter: Text, ...input) {
  var typing = Typing<Text>()

  fn end() {
    text = @typing.end(saved)
    if text != saved { on.enter(text) }
  }

  task end_before_closing {
    run while @typing.typed is not none

    await Window.wait_for(["pagehide"])
    end()
  }

  <input
    ...
    value={@typing.shown(saved)}
    on.input={@typing.change(value)}
    on.change={
      @typing.change(value)
      end()
    }
    on.blur={end()}
    on.keydown={
      @typing = @typing.after_key(event, saved)

      // The browser only reports a change at Enter if there is one.
      if event.key == "Enter" and value == saved { end() }
    }
  />
}

// A field with a button that sets the same number. A press on the button leaves the field, and if
// that enters a number, the click that follows mustn't undo it.
pub view NumberWithButton(
  label: Str,
  saved: Str,
  placeholder: Str,
  on.enter: Text,
  on.press,
  children: view(),
  ...button,
) {
  var has_entered_since_press = false

  fn click(event: PointerEvent) {
    // A click by the keys has a count of 0. No press began it, so it can't have entered anything.
    is_by_keys = event.click_count == 0
    if is_by_keys or not @has_entered_since_press { on.press() }
  }

  <NumberInput
    inputmode="numeric"
    aria-label={label}
    placeholder={placeholder}
    saved={saved}
    on.enter={
      @has_entered_since_press = true
      on.enter(value)
    }
  />
  <button ... on.pointerdown={@has_entered_since_press = false} on.click={click(event)}>
    children()
  </button>
}

// A field that's taken off the page loses what was typed in it. So whatever could do that while the
// field has the focus waits for this first.
pub fn leave_field() {
  input = document.active_element?.as<HTMLInputElement>() else return
  input.blur()
  await next_draw()
}
