// Fields for numbers. They read their own text, since Stet's notice for a number that it can't read
// doesn't say what would do.
import browser
import ../keys
import ../rules/quantities { Quantity }
import ../studio

// A labeled field, with its unit after it.
pub view Field(label: Str, unit: Str, children: view()) {
  <label>
    {label}
    <span class="input">children()<span class="unit" aria-hidden="true">{unit}</span></span>
  </label>
}

// Every number that's saved by itself is typed in one of these. It shows the `saved` text, and
// passes on what's typed at Enter, or when it or the page is left.
pub view NumberInput(saved: Str, on.enter: Text, ...input) {
  var typed: Text? = none

  fn enter(text: Str) {
    @typed = none
    if text != saved { on.enter(text) }
  }

  task enter_before_closing {
    run while @typed is not none

    await Window.wait_for(["pagehide"])
    enter(@typed else saved)
  }

  <input
    ...
    value={@typed else saved}
    on.input={@typed = value}
    on.change={enter(value)}
    on.blur={enter(@typed else saved)}
    on.keydown={
      keys.press_in_field(event, @typed is not none, () => @typed = saved)

      // Enter ends the typing even if there's no change.
      if event.key == "Enter" and value == saved { @typed = none }
    }
  />
}

// A field that's taken off the page loses what was typed in it. So whatever could do that while the
// field has the focus waits for this first.
pub fn leave() {
  input = document.active_element?.as<HTMLInputElement>() else return
  input.blur()
  await next_draw()
}

// It passes on a number that it accepts, and explains any other and goes back to its `number`.
pub view NumberField(label: Str, unit: Str, quantity: Quantity, number: Int, on.accept: Int) {
  <Field label={label} unit={unit}>
    <NumberInput
      inputmode={if quantity.precision == :whole { "numeric" } else { "decimal" }}
      saved={quantity.write(number)}
      on.enter={on.accept(read(quantity, label, value) else return)}
    />
  </Field>
}

// The number that was typed in the field with that label. If there's none, the page says why.
pub fn read(quantity: Quantity, label: Str, typed: Str) -> Int? {
  quantity.read(typed) catch why {
    studio.refuse(why, field: label)
    none
  }
}
