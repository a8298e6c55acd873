import page

// A labeled field with its unit. A problem takes the place of the hint.
pub view NumberField(
  label: Str,
  unit: Str,
  text: Str,
  hint: Str = "",
  problem: Text? = none,
  on.enter: Text,
  ...input,
) {
  var id = page.uuid()

  <div class="number-field">
    <label for="field-{@id}">{label}</label>
    <div class="input">
      <input
        id="field-{@id}"
        autocomplete="off"
        aria-invalid={problem is not none}
        aria-describedby="note-{@id}"
        value={text}
        on.input={on.enter(value)}
        ...
      />
      <span class="muted">{unit}</span>
    </div>
    <small id="note-{@id}" class.problem={problem is not none} aria-live="polite">
      {problem else hint}
    </small>
  </div>
}
