// A labeled field for one number, with its unit.
pub view Setting(label: Str, unit: Str, hint: Str = "", ...input) {
  <label>
    <span class="words">
      {label} if not hint.is_empty() { <small>{hint}</small> }
    </span>
    <span class="input"><input type="number" aria-label={label} .../><span>{unit}</span></span>
  </label>
}
