import ../entry { FaceForm, FacesForm, ObstacleForm }
import ../length { max_length }
import ../obstacle { Obstacle, is_name }
import ../state
import ../words { say }
import ./edit_dialog { EditDialog }
import ./either { Either }
import ./field_note { FieldNote }
import ./number_field { NumberField }

// Edits `original`, or adds an obstacle if there's none.
pub view ObstacleDialog(original: Obstacle?, on.close) {
  var draft = ObstacleForm.of(original)
  var was_submitted = false
  live title = say(if original is some(it) { :edit_obstacle(it.name) } else { :add_obstacle })
  live name_problem = if not is_name(@draft.name) {
    some(say(:no_name))
  } else if state.obstacles.is_taken(@draft.name, original?.name) {
    some(say(:name_taken))
  } else {
    none
  }

  fn save() {
    @was_submitted = true
    if @draft.obstacle() is some(obstacle) and @name_problem is none {
      state.save_obstacle(obstacle, original?.name)
      on.close()
      return
    }

    // On a phone, the reason may be off the top of the screen.
    if @name_problem is not none { Window.focus("obstacle-name") }
  }

  <EditDialog
    title={@title}
    can_remove={original is not none}
    on.save={save()}
    on.remove={if original is some(obstacle) { state.remove_obstacle(obstacle.name) }}
    on.close={on.close()}
  >
    <NameField name={edit @draft.name} problem={if @was_submitted { @name_problem } else { none }}/>
    <p class="hint">{say(:obstacle_hint)}</p>
    <Fields draft={edit @draft} shows_problems={@was_submitted}/>
    if @was_submitted and @draft.has_no_faces() {
      <p class="alert warning" role="alert">{say(:no_faces)}</p>
    }
  </EditDialog>
}

view NameField(edit name: Text, problem: Text?) {
  <div class="name">
    <label for="obstacle-name">{say(:obstacle_name)}</label>
    <input
      id="obstacle-name"
      autocomplete="off"
      aria-invalid={problem is not none}
      aria-describedby="obstacle-name-note"
      value={edit @name}
    />
    <FieldNote id="obstacle-name-note" problem={problem}/>
  </div>
}

view Fields(edit draft: ObstacleForm, shows_problems: Bool) {
  <div class="fields">
    <Distance label={say(:near_face)} face={edit @draft.along.low} shows_problems={shows_problems}/>
    <Distance label={say(:far_face)} face={edit @draft.along.high} shows_problems={shows_problems}/>
    <Order pair={@draft.along} problem={say(:far_before_near)} shows_problems={shows_problems}/>

    <Distance
      label={say(:left_face)}
      face={edit @draft.rightward.low}
      shows_problems={shows_problems}
    />
    <Side label={say(:left_face)} face={edit @draft.rightward.low} is_level={false}/>
    <Distance
      label={say(:right_face)}
      face={edit @draft.rightward.high}
      shows_problems={shows_problems}
    />
    <Side label={say(:right_face)} face={edit @draft.rightward.high} is_level={false}/>
    <Order
      pair={@draft.rightward}
      problem={say(:right_before_left)}
      shows_problems={shows_problems}
    />

    <Distance
      label={say(:bottom_face)}
      face={edit @draft.upward.low}
      shows_problems={shows_problems}
    />
    <Side label={say(:bottom_face)} face={edit @draft.upward.low} is_level={true}/>
    <Distance
      label={say(:top_face)}
      face={edit @draft.upward.high}
      shows_problems={shows_problems}
    />
    <Side label={say(:top_face)} face={edit @draft.upward.high} is_level={true}/>
    <Order pair={@draft.upward} problem={say(:top_below_bottom)} shows_problems={shows_problems}/>
  </div>
}

view Distance(label: Str, edit face: FaceForm, shows_problems: Bool) {
  <NumberField
    label={label}
    unit={say(:mm)}
    inputmode="numeric"
    text={@face.distance}
    problem={
      if shows_problems and @face.is_unreadable() { say(:bad_length(max_length)) } else { none }
    }
    on.enter={@face.distance = value}
  />
}

view Side(label: Str, edit face: FaceForm, is_level: Bool) {
  <Either
    class="level-with-field"
    label={say(:side_of(label))}
    first={say(if is_level { :down } else { :left })}
    second={say(if is_level { :up } else { :right })}
    is_first={@face.is_left_or_down}
    on.choose={@face.is_left_or_down = value}
  />
}

view Order(pair: FacesForm, problem: Str, shows_problems: Bool) {
  if shows_problems and pair.are_out_of_order() {
    <p class="alert warning" role="alert">{problem}</p>
  }
}
