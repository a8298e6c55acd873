// What the page knows. It's saved in the browser, and everything else is worked out from it.
import storage
import extra/undo
import widgets/toasts
import ./angle { angle_text }
import ./elbow { Elbow }
import ./entry { Field }
import ./obstacle { Obstacle, Obstacles }
import ./offcut { Straight }
import ./plan { planned_route }
import ./recovery {
  read_form, read_stock, recover_choice, recover_form, recover_obstacles, recover_stock,
}
import ./route { judge }
import ./words { say }

const form_key = "pipe-corner.job"
const stock_key = "pipe-corner.stock"
const choice_key = "pipe-corner.choice"
const obstacles_key = "pipe-corner.obstacles"

// What can be made of these stands in while a slot has read nothing.
var form_text = saved_text(form_key)
var stock_text = saved_text(stock_key)
var choice_text = saved_text(choice_key)
var obstacles_text = saved_text(obstacles_key)

var obstacle_history = undo.History<Obstacles>.new()

// This is the one area that outlasts a browser that's killed.
live saved_form =
  storage.slot(form_key, recover_form(@form_text), from_text: read_form, area: :unsent)

live saved_stock =
  storage.slot(stock_key, recover_stock(@stock_text), from_text: read_stock, area: :unsent)

live saved_choice = storage.slot(choice_key, recover_choice(@choice_text), area: :unsent)

// These are apart from the form, so that damage to them isn't saved over as she types. Once
// another tab has changed them, Undo would erase its work.
live saved_obstacles = storage.slot(
  obstacles_key,
  recover_obstacles(@obstacles_text),
  area: :unsent,
  on.outside_change: @obstacle_history.clear(),
)

// A slot doesn't tell of a damaged text that's saved while the page is open.
live form_watch = storage.watch(form_key, on.outside_change: @form_text = saved_text(form_key))
live stock_watch = storage.watch(stock_key, on.outside_change: @stock_text = saved_text(stock_key))

live obstacle_watch =
  storage.watch(obstacles_key, on.outside_change: @obstacles_text = saved_text(obstacles_key))

// Earlier versions of the page saved in `:local`.
fn saved_text(key: Str) -> Text? { Storage.get(:unsent, key) else Storage.get(:local, key) }

pub live form = @saved_form.value
pub live obstacles = @saved_obstacles.value
pub live job = @form.job(@obstacles.all)
pub live diameter = @form.pipe_diameter()
pub live elbows = @saved_stock.value.elbows
pub live choice = @saved_choice.value
pub live route = planned_route(@job, @saved_stock.value, @choice)

pub live is_any_blocked =
  @job is some(measured) and @elbows.any(elbow => judge(measured, elbow).is_blocked())

// A slot knows nothing of an earlier version's text, which counts until the slot has a value.
pub live is_form_damaged = @saved_form.is_unreadable
  or (@saved_form.found is none and @form_text is some(text) and read_form(text) is none)

pub live is_stock_damaged = @saved_stock.is_unreadable
  or (@saved_stock.found is none and @stock_text is some(text) and read_stock(text) is none)

pub live is_obstacle_lost = @saved_obstacles.is_unreadable
pub live can_undo_obstacles = @obstacle_history.can_undo()

pub fn enter(field: Field, typed: Str) { @saved_form.change(it => it.text(field) = typed) }
pub fn set_left(is_left: Bool) { @saved_form.change(it => it.is_left = is_left) }
pub fn set_down(is_down: Bool) { @saved_form.change(it => it.is_down = is_down) }

pub fn choose(elbow: Elbow) { @saved_choice.change(it => it.elbow = elbow) }
pub fn enter_offcut(typed: Str) { @saved_choice.change(it => it.offcut.length = typed) }
pub fn set_offcut_piece(piece: Straight) { @saved_choice.change(it => it.offcut.piece = piece) }

// The offcut is emptied, since it would hold the offset where it is.
pub fn slide(first_cut: Int?) {
  @saved_choice.change(it => {
    it.first_cut = first_cut
    it.offcut.length = ""
  })
}

// A new elbow is chosen if it works for the job. If one that's replaced was the chosen one, the
// choice goes with it.
pub fn save_elbow(elbow: Elbow, replaced: Elbow?) {
  // Saving an early version's stock as it is would end the warning of an elbow that it has lost.
  @saved_stock.read_again()
  if replaced == elbow and @elbows.has(elbow) { return }

  @saved_stock.change(stock => {
    if replaced is some(former) { stock.remove(former) }
    stock.add(elbow)
  })

  takes_choice = match replaced {
    none => @job is some(measured) and judge(measured, elbow) is :offered(_)
    some(former) => @choice.elbow == former
  }

  if takes_choice { choose(elbow) }
}

pub action remove_elbow(elbow: Elbow) {
  overlap if running

  // Another tab may have changed this elbow since its dialog opened.
  was_removed = @saved_stock.change(stock => stock.remove(elbow))
  if not was_removed { return }

  was_chosen = @choice.elbow == elbow
  if was_chosen { @saved_choice.change(it => it.elbow = none) }

  if await toasts.show_with_button(say(:removed(angle_text(elbow.angle))), say(:undo)) {
    @saved_stock.change(stock => stock.add(elbow))
    if was_chosen and @choice.elbow is none { choose(elbow) }
  }
}

// `replaced` is the name of the obstacle that she was editing.
pub fn save_obstacle(obstacle: Obstacle, replaced: Text?) {
  change_obstacles(obstacles => obstacles.put(obstacle, replaced))
}

pub fn remove_obstacle(name: Str) { change_obstacles(obstacles => obstacles.remove(name)) }

// A change that leaves them as they were isn't saved, and is no step to undo.
fn change_obstacles(make_change: fn(edit Obstacles)) {
  @saved_obstacles.read_again()
  var changed = copy @obstacles
  make_change(edit changed)
  if changed == @obstacles { return }
  @obstacle_history.record(@obstacles)
  @saved_obstacles.set(changed)
}

pub fn undo_obstacles() {
  @saved_obstacles.read_again()
  var earlier = copy @obstacles
  if @obstacle_history.undo(edit earlier) { @saved_obstacles.set(earlier) }
}
