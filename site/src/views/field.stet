// Fields for numbers. They read their own text, since Stet's notice for a number that it can't read
// doesn't say what would do.
import ../rules/quantities { Quantity }
import ../studio
import ./typing { NumberInput }

// A labeled field, with its unit after it.
pub view Field(label: Str, unit: Str, children: view()) {
  <label>
    {label}
    <span class="input">children()<span class="unit" aria-hidden="true">{unit}</span></span>
  </label>
}

// It passes on a number that it accepts, and explains any other and goes back to its `number`.
pub view NumberField(label: Str, unit: Str, quantity: Quantity, number: Int, on.accept: Int) {
  <Field label={label} unit={unit}>
    <NumberInput
      inputmode={if quantity.precision == :whole { "numeric" } else { "decimal" }}
      saved={quantity.write(number)}
      on.enter={on.accept(read(quantity, label, value) else return)}
    />
  </Field>
}

// The number that was typed in the field with that label. If there's none, the page says why.
pub fn read(quantity: Quantity, label: Str, typed: Str) -> Int? {
  quantity.read(typed) catch why {
    studio.refuse(why, field: label)
    none
  }
}
