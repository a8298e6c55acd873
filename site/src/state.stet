// What the page works out from the saves, and what each control does to them.
import widgets/toasts
import ./angle { angle_text }
import ./elbow { Elbow }
import ./entry { Field }
import ./obstacle { Obstacle }
import ./offcut { Straight }
import ./plan { planned_route }
import ./route { judge }
import ./saves
import ./words { say }

pub live form = saves.form.value
pub live obstacles = saves.obstacles.value
pub live job = @form.job(@obstacles.all)
pub live diameter = @form.pipe_diameter()
pub live elbows = saves.stock.value.elbows
pub live choice = saves.choice.value
pub live route = planned_route(@job, saves.stock.value, @choice)

pub live is_any_blocked =
  @job is some(measured) and @elbows.any(elbow => judge(measured, elbow).is_blocked())

pub fn enter(field: Field, typed: Str) { saves.form.change(it => it.text(field) = typed) }
pub fn set_left(is_left: Bool) { saves.form.change(it => it.is_left = is_left) }
pub fn set_down(is_down: Bool) { saves.form.change(it => it.is_down = is_down) }

pub fn choose(elbow: Elbow) { saves.choice.change(it => it.elbow = elbow) }
pub fn enter_offcut(typed: Str) { saves.choice.change(it => it.offcut.length = typed) }
pub fn set_offcut_piece(piece: Straight) { saves.choice.change(it => it.offcut.piece = piece) }

// The offcut is emptied, since it would hold the offset where it is.
pub fn slide(first_cut: Int?) {
  saves.choice.change(it => {
    it.first_cut = first_cut
    it.offcut.length = ""
  })
}

// A new elbow is chosen if it works for the job. If one that's replaced was the chosen one, the
// choice goes with it.
pub fn save_elbow(elbow: Elbow, replaced: Elbow?) {
  before = saves.change_unless_same(saves.stock, stock => {
    if replaced is some(former) { stock.remove(former) }
    stock.add(elbow)
  })

  if before is none { return }
  takes_choice = match replaced {
    none => @job is some(measured) and judge(measured, elbow) is :offered(_)
    some(former) => @choice.elbow == former
  }

  if takes_choice { choose(elbow) }
}

pub action remove_elbow(elbow: Elbow) {
  overlap if running

  // Another tab may have changed this elbow since its dialog opened.
  was_removed = saves.stock.change(stock => stock.remove(elbow))
  if not was_removed { return }

  was_chosen = @choice.elbow == elbow
  if was_chosen { saves.choice.change(it => it.elbow = none) }

  if await toasts.show_with_button(say(:removed(angle_text(elbow.angle))), say(:undo)) {
    saves.stock.change(stock => stock.add(elbow))
    if was_chosen and @choice.elbow is none { choose(elbow) }
  }
}

// `replaced` is the name of the obstacle that she was editing.
pub fn save_obstacle(obstacle: Obstacle, replaced: Text?) {
  saves.change_obstacles(obstacles => obstacles.put(obstacle, replaced))
}

pub fn remove_obstacle(name: Str) { saves.change_obstacles(obstacles => obstacles.remove(name)) }
