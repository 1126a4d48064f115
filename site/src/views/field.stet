// A labeled field, with its unit after it.
pub view Field(label: Str, unit: Str, children: view()) {
  <label>
    {label}
    <span class="input">children()<span class="unit" aria-hidden="true">{unit}</span></span>
  </label>
}
