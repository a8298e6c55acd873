import icons { Icon }
import ../obstacle { Obstacle }
import ../saves
import ../state
import ../summary { faces_text, obstacle_lines }
import ../words { say }
import ../zone { Zone }
import ./obstacle_dialog { ObstacleDialog }

type Editing = nothing | new_obstacle | listed(Obstacle)

pub view ObstacleList() {
  var editing = Editing.nothing

  <section class="panel obstacles" tabindex="-1">
    <header>
      <h2>{say(:obstacles)}</h2>
      if saves.can_undo_obstacles {
        <button class="small ghost" on.click={saves.undo_obstacles()}>{say(:undo)}</button>
      }
      <button class="small" on.click={@editing = :new_obstacle}>
        <Icon name={icons.plus}/>{say(:add_obstacle)}
      </button>
    </header>
    if state.obstacles.all.is_empty() {
      <p class="hint">{say(:no_obstacles)}</p>
    } else {
      <ul>
        for obstacle in state.obstacles.all key obstacle.name {
          <li>
            <span class="about">
              <strong>{obstacle.name}</strong>
              <small>{faces_text(obstacle)}</small>
            </span>
            <button
              class="ghost icon edit"
              aria-label={say(:edit_obstacle(obstacle.name))}
              on.click={@editing = :listed(obstacle)}
            >
              <Icon name={icons.pencil}/>
            </button>
          </li>
        }
      </ul>
    }
    match @editing {
      :nothing => {}
      :new_obstacle => <ObstacleDialog original={none} on.close={@editing = :nothing}/>
      :listed(obstacle) => <ObstacleDialog original={obstacle} on.close={@editing = :nothing}/>
    }
  </section>
}

pub view LostObstacles() {
  if saves.is_obstacle_lost {
    <p class="alert warning" role="status">{say(:obstacles_damaged)}</p>
  }
}

// It comes after the cuts and the turn, which a long list would push off the first sheet.
pub view PrintedObstacles(zones: [Zone]) {
  if not zones.is_empty() {
    <section class="panel paper-only printed-obstacles">
      for i, line in obstacle_lines(zones) key i { <p>{line}</p> }
    </section>
  }
}
