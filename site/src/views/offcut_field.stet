import ../entry { OffcutForm }
import ../length { max_length }
import ../route { Route }
import ../state
import ../summary { obstacle_names }
import ../words { say }
import ./either { Either }
import ./number_field { NumberField }

pub view OffcutField(route: Route) {
  live form = state.choice.offcut

  <div class="offcut screen-only">
    <NumberField
      label={say(:offcut)}
      unit={say(:mm)}
      inputmode="numeric"
      text={@form.length}
      problem={problem(@form, route)}
      on.enter={state.enter_offcut(value)}
    />
    <Either
      label={say(:offcut_piece)}
      first={say(:as_first_piece)}
      second={say(:as_last_piece)}
      is_first={@form.piece == :first}
      on.choose={state.set_offcut_piece(if value { :first } else { :last })}
    />
  </div>
}

fn problem(form: OffcutForm, route: Route) -> Text? {
  if form.is_unreadable() { return say(:bad_length(max_length)) }
  match try route.misfit(try form.offcut()) {
    :too_short(least) => say(:offcut_too_short(least))
    :too_long(most) => say(:offcut_too_long(most))
    :hits(zones) => say(:offcut_hits(obstacle_names(zones)))
  }
}
