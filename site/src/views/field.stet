// Fields for numbers. They read their own text, since Stet's notice for a number that it can't read
// doesn't say what would do.
import widgets/toasts
import ../rules/quantities { Quantity }

// A labeled field, with its unit after it.
pub view Field(label: Str, unit: Str, children: view()) {
  <label>
    {label}
    <span class="input">children()<span class="unit" aria-hidden="true">{unit}</span></span>
  </label>
}

// It passes on a number that it accepts, and explains any other and goes back to its `number`.
pub view NumberField(label: Str, unit: Str, quantity: Quantity, number: Int, on.accept: Int) {
  fn read(typed: Str) {
    on.accept(quantity.read(typed) else return refuse(quantity.refusal(label)))
  }

  <Field label={label} unit={unit}>
    <input
      inputmode={if quantity.precision == :whole { "numeric" } else { "decimal" }}
      value={quantity.write(number)}
      on.change={read(value)}
    />
  </Field>
}

pub fn refuse(why: Str) { toasts.show(why, kind: :error) }
