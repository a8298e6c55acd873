// The four things that are saved in the browser, and when each counts as damaged.
//
// Each is a slot in `:unsent`, the one area that outlasts a browser that's killed. While a slot has
// read nothing, what can be recovered from its saved text stands in. The slots are written out,
// since `stet check` only guards a saved type whose key is a constant.
import json { Json }
import storage
import extra/undo
import ./obstacle { Obstacles }
import ./recovery { read_form, recover_choice, recover_form, recover_obstacles, recover_stock }
import ./stock { Stock }

const form_key = "pipe-corner.job"
const stock_key = "pipe-corner.stock"
const choice_key = "pipe-corner.choice"
const obstacles_key = "pipe-corner.obstacles"

live form_text = saved_text(form_key)
live stock_text = saved_text(stock_key)
live obstacles_text = saved_text(obstacles_key)

// The cuts are right with any choice, so damage to it gets no warning. Watching for that damage
// could only change the cuts in front of her.
live choice_text = saved_text(choice_key, is_watched: false)

pub live form =
  storage.slot(form_key, recover_form(@form_text.value), from_text: read_form, area: :unsent)

pub live stock = storage.slot(stock_key, recover_stock(@stock_text.value), area: :unsent)
pub live choice = storage.slot(choice_key, recover_choice(@choice_text.value), area: :unsent)

// These are apart from the form, so that damage to them isn't saved over as she types.
pub live obstacles = storage.slot(
  obstacles_key,
  recover_obstacles(@obstacles_text.value),
  area: :unsent,
  on.outside_change: @obstacle_history.clear(),
)

// It's cleared once another tab has changed the obstacles, since Undo would erase that tab's work.
var obstacle_history = undo.History<Obstacles>.new()
pub live can_undo_obstacles = @obstacle_history.can_undo()

pub live is_form_damaged = is_damaged(@form, @form_text.value, read_form)
pub live is_stock_damaged = is_damaged(@stock, @stock_text.value, json.try_decode<Stock>)

pub live is_obstacle_lost =
  is_damaged(@obstacles, @obstacles_text.value, json.try_decode<Obstacles>)

// A save is damaged if its text can't be read, and stays so until she next changes it. A slot knows
// nothing of an early version's text, which counts until the slot has a value.
fn is_damaged<T: Json + Copy + Owned>(
  slot: storage.slot<T>,
  saved: Text?,
  read: fn(Str) -> T?,
) -> Bool {
  slot.is_unreadable or (slot.found is none and saved is some(text) and read(text) is none)
}

// Saves nothing if the value would stay the same, since that would end the warning of damage.
// Otherwise it returns the value that was replaced.
pub fn change_unless_same<T: Json + Copy + Owned + Equal>(
  slot: storage.slot<T>,
  make_change: fn(edit T),
) -> T? {
  slot.read_again()
  before = copy slot.value
  var changed = copy before
  make_change(edit changed)
  if changed == before { return none }
  slot.set(changed)
  before
}

pub fn change_obstacles(make_change: fn(edit Obstacles)) {
  before = change_unless_same(@obstacles, make_change) else return
  @obstacle_history.record(before)
}

pub fn undo_obstacles() {
  @obstacles.read_again()
  var earlier = copy @obstacles.value
  if @obstacle_history.undo(edit earlier) { @obstacles.set(earlier) }
}

// What's under a key, sound or not. It's watched, because a slot that has no value doesn't
// tell of a damaged text that comes while the page is open.
helper saved_text(key: Str, is_watched: Bool = true) {
  pub var value = newest_text(key)
  live watch = storage.watch(key, on.outside_change: if is_watched { @value = newest_text(key) })
}

// Early versions of the page saved in `:local`.
fn newest_text(key: Str) -> Text? { Storage.get(:unsent, key) else Storage.get(:local, key) }
