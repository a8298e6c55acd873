import page
import ./field_note { FieldNote }

// A labeled field with its unit.
pub view NumberField(
  label: Str,
  unit: Str,
  text: Str,
  hint: Str = "",
  problem: Text? = none,
  on.enter: Text,
  ...input,
) {
  var id = page.uuid()

  <div class="number-field">
    <label for="field-{@id}">{label}</label>
    <div class="input">
      <input
        id="field-{@id}"
        autocomplete="off"
        aria-invalid={problem is not none}
        aria-describedby="note-{@id}"
        value={text}
        on.input={on.enter(value)}
        ...
      />
      <span class="muted">{unit}</span>
    </div>
    <FieldNote id="note-{@id}" problem={problem} hint={hint}/>
  </div>
}
