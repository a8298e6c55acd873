import ../angle { angle_text }
import ../elbow { Elbow }
import ../entry { ElbowForm, read_angle, read_length, read_socket }
import ../length { max_length }
import ../state
import ../words { say }
import ./edit_dialog { EditDialog }
import ./number_field { NumberField }

// Edits `original`, or adds an elbow if there's none.
pub view ElbowDialog(original: Elbow?, on.close) {
  var draft = original.map(elbow => ElbowForm.of(elbow)) else ElbowForm {}
  var was_submitted = false
  live title =
    say(if original is some(elbow) { :edit_elbow(angle_text(elbow.angle)) } else { :add_elbow })
  live is_duplicate =
    @draft.elbow() is some(elbow) and original != elbow and state.elbows.has(elbow)

  fn save() {
    @was_submitted = true
    elbow = @draft.elbow() else return
    if @is_duplicate { return }
    state.save_elbow(elbow, original)
    on.close()
  }

  <EditDialog
    title={@title}
    can_remove={original is not none}
    on.save={save()}
    on.remove={if original is some(elbow) { state.remove_elbow(elbow) }}
    on.close={on.close()}
  >
    <Diagram/>
    <p class="hint">{say(:elbow_hint)}</p>
    <Fields draft={edit @draft} shows_problems={@was_submitted}/>
    if @is_duplicate {
      <p class="alert warning" role="alert">{say(:duplicate)}</p>
    }
  </EditDialog>
}

view Fields(edit draft: ElbowForm, shows_problems: Bool) {
  <div class="fields">
    <NumberField
      label={say(:angle)}
      unit="°"
      inputmode="decimal"
      text={@draft.angle}
      problem={if shows_problems { angle_problem(@draft) } else { none }}
      on.enter={@draft.angle = value}
    />
    <NumberField
      label={say(:socket_depth)}
      unit={say(:mm)}
      inputmode="numeric"
      text={@draft.socket}
      problem={if shows_problems { socket_problem(@draft) } else { none }}
      on.enter={@draft.socket = value}
    />
    <NumberField
      label={say(:center_to_mouth)}
      unit={say(:mm)}
      inputmode="numeric"
      text={@draft.center_to_mouth}
      problem={if shows_problems { mouth_problem(@draft) } else { none }}
      on.enter={@draft.center_to_mouth = value}
    />
  </div>
}

fn angle_problem(draft: ElbowForm) -> Text? {
  if read_angle(draft.angle) is none { say(:bad_angle) } else { none }
}

fn socket_problem(draft: ElbowForm) -> Text? {
  if read_socket(draft.socket) is none { say(:bad_positive_length(max_length)) } else { none }
}

fn mouth_problem(draft: ElbowForm) -> Text? {
  mouth = read_length(draft.center_to_mouth) else return say(:bad_positive_length(max_length))
  if read_socket(draft.socket) is some(socket) and mouth < socket {
    say(:mouth_too_near)
  } else {
    none
  }
}

// A 45° elbow cut open, with its center at the origin, to show where to put the tape.
view Diagram() {
  <svg viewBox="-190 -116 360 190" aria-hidden="true">
    <path class="fitting" d="M-110 0H0L78 -78"/>
    <path class="bore" d="M-110 0H0L79 -79"/>
    <path class="pipe" d="M-180 0H-36"/>
    <path class="empty-socket" d="M25 -25L79 -79"/>
    <path class="center-line" d="M-188 0H150M0 0L108 -108"/>
    <circle r="3.5"/>
    <g class="socket">
      <path d="M-110 -32V-46M-36 -20V-46M-110 -40H-36"/>
      <text x="-73" y="-53">{say(:socket_depth)}</text>
    </g>
    <g class="mouth">
      <path d="M-110 32V48M0 0V48M-110 42H0"/>
      <text x="-55" y="65">{say(:center_to_mouth)}</text>
    </g>
    <g>
      <path d="M124 0A124 124 0 0 0 87.7 -87.7"/>
      <text x="142" y="-50">{say(:angle)}</text>
    </g>
  </svg>
}
