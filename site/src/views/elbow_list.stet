import icons { Icon }
import ../angle { Angle, angle_text, radians }
import ../elbow { Elbow }
import ../route { Job, Reason, judge }
import ../saves
import ../state
import ../summary { obstacle_names }
import ../words { say }
import ./elbow_dialog { ElbowDialog }

type Editing = nothing | new_elbow | stocked(Elbow)

pub view ElbowList() {
  var editing = Editing.nothing

  <section class="panel elbows" tabindex="-1">
    <header>
      <h2>{say(:choose_elbow)}</h2>
      <button class="small" on.click={@editing = :new_elbow}>
        <Icon name={icons.plus}/>{say(:add_elbow)}
      </button>
    </header>
    <p class="hint">
      {say(if state.elbows.is_empty() { :no_elbows } else { :stock_hint })}
    </p>
    if saves.is_stock_damaged {
      <p class="alert warning" role="status">{say(:stock_damaged)}</p>
    }
    <ul>
      for elbow in state.elbows key "{elbow.angle} {elbow.socket} {elbow.center_to_mouth}" {
        <ElbowRow elbow={elbow} on.open={@editing = :stocked(elbow)}/>
      }
    </ul>
    match @editing {
      :nothing => {}
      :new_elbow => <ElbowDialog original={none} on.close={@editing = :nothing}/>
      :stocked(elbow) => <ElbowDialog original={elbow} on.close={@editing = :nothing}/>
    }
  </section>
}

view ElbowRow(elbow: Elbow, on.open) {
  live verdict = state.job.map(job => judge(job, elbow))
  live is_chosen = state.route?.elbow == elbow

  <li class.chosen={@is_chosen} class.rejected={@verdict is some(:rejected(_))}>
    <button
      class="plain choice"
      aria-pressed={@is_chosen}
      disabled={@verdict is not some(:offered(_))}
      on.click={state.choose(elbow)}
    >
      <ElbowIcon angle={elbow.angle}/>
      <span class="about">
        <strong>{say(:elbow_name(angle_text(elbow.angle)))}</strong>
        <small>{say(:elbow_sizes(elbow.socket, elbow.center_to_mouth))}</small>
        if state.job is some(job) and @verdict is some(verdict) {
          match verdict {
            :offered(route) => <span class="verdict">
              {say(:fits(route.room_needed(), job.room))}
            </span>
            :rejected(reasons) => for i, reason in reasons key i {
              <span class="verdict">{explain(reason, job)}</span>
            }
          }
        }
      </span>
    </button>
    <button
      class="ghost icon edit"
      aria-label={say(:edit_elbow(angle_text(elbow.angle)))}
      on.click={on.open()}
    >
      <Icon name={icons.pencil}/>
    </button>
  </li>
}

fn explain(reason: Reason, job: Job) -> Text {
  match reason {
    :in_line => say(:in_line)
    :too_long(needed) => say(:too_long(needed, needed - job.room))
    :too_tight(cut, needed) if job.bare_pipe > 0 =>
      say(if cut > 0 { :too_tight_bare(cut, needed) } else { :no_pipe_bare(needed) })
    :too_tight(cut, sockets) if cut > 0 => say(:too_tight(cut, sockets))
    :too_tight(_, sockets) => say(:no_pipe(sockets))
    :blocked(zones) => say(:blocked(obstacle_names(zones)))
  }
}

view ElbowIcon(angle: Angle) {
  (x, y) = (radians(angle).cos(), -radians(angle).sin())

  // The bend is shifted so that it's in the middle of the icon at any angle.
  <svg viewBox="{-20.0 + 7.0 * (x - 1.0)} {-20.0 + 7.0 * y} 40 40" aria-hidden="true">
    <path d="M-15 0H0L{15.0 * x} {15.0 * y}" stroke-width="9"/>
    <path d="M-16 0H-8M{8.0 * x} {8.0 * y}L{16.0 * x} {16.0 * y}" stroke-width="13"/>
  </svg>
}
