import page
import ../entry { Field, JobForm, read_length }
import ../length { max_length }
import ../saves
import ../state
import ../words { say }
import ./either { Either }
import ./field_note { FieldNote }
import ./number_field { NumberField }

pub view Measurements() {
  <section class="panel measurements">
    <h2>{say(:measure)}</h2>
    <p class="hint">{say(:measure_hint)}</p>
    if saves.is_form_damaged {
      <p class="alert warning" role="status">{say(:form_damaged)}</p>
    }
    <div class="fields">
      <LengthField field={:sideways} label={say(:sideways_offset)}/>
      <Sides
        label={say(:which_side)}
        first={say(:left)}
        second={say(:right)}
        is_first={state.form.is_left}
        on.choose={state.set_left(value)}
      />
      <LengthField field={:vertical} label={say(:vertical_offset)}/>
      <Sides
        label={say(:which_level)}
        first={say(:down)}
        second={say(:up)}
        is_first={state.form.is_down}
        on.choose={state.set_down(value)}
      />
      <LengthField field={:room} label={say(:room_along_run)} hint={say(:room_hint)}/>
      <LengthField field={:end_socket} label={say(:coupling_socket)} hint={say(:coupling_hint)}/>
      <LengthField field={:bare_pipe} label={say(:bare_pipe)} hint={say(:bare_pipe_hint)}/>
      <LengthField field={:clearance} label={say(:clearance)} hint={say(:clearance_hint)}/>
      <div class="whole-row"><LengthField field={:diameter} label={say(:pipe_diameter)}/></div>
    </div>
  </section>
}

view LengthField(field: Field, label: Str, hint: Str = "") {
  live text = state.form.text(field)

  <NumberField
    label={label}
    unit={say(:mm)}
    inputmode="numeric"
    text={@text}
    hint={hint}
    problem={problem(state.form, field)}
    on.enter={state.enter(field, value)}
  />
}

fn problem(form: JobForm, field: Field) -> Text? {
  if field == :diameter and form.pipe_diameter() is none {
    return say(:bad_positive_length(max_length))
  }

  if read_length(form.text(field)) is none { say(:bad_length(max_length)) } else { none }
}

view Sides(label: Str, first: Str, second: Str, is_first: Bool?, on.choose: Bool) {
  var id = page.uuid()

  <div class="sides">
    <Either
      class="level-with-field"
      label={label}
      first={first}
      second={second}
      is_first={is_first}
      aria-describedby="note-{@id}"
      on.choose={on.choose(value)}
    />
    <FieldNote id="note-{@id}" problem={if is_first is none { say(:choose_one) } else { none }}/>
  </div>
}
