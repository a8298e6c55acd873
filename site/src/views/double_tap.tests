// The second of two taps that close a dialog lands on whatever was behind it.
import test_tabs { BoundingBox, BrowserTab, css, wait }
import ../helpers {
  add_obstacle, all_that_is_saved, controls, cuts, draft_obstacle, listed_obstacles, marked, moved,
  open_phone, step,
}

with test_tabs

const center_it = ".slider button"

fn middle(box: BoundingBox) -> (F64, F64) { (box.x + box.width / 2.0, box.y + box.height / 2.0) }
fn page_top(tab: BrowserTab) -> F64 { tab.bounding_box(css("body")).y }

// Scrolls the control to where the button was, and gives a point of the page that's in both. It's
// done between the taps, since closing a dialog can move the page, and takes the page no time.
fn bring_behind(tab: BrowserTab, control: BoundingBox, button: BoundingBox) -> (F64, F64) {
  (top, distance) = (page_top(tab), middle(control).1 - middle(button).1)
  tab.point_at(css("body"), 1.0, 400.0 - top)
  tab.scroll_by(css("body"), 0.0, distance)

  // The scroll may lag, and `becomes_true` would let the page's time pass.
  expect any _ in 0..200 { page_top(tab).is_near(top - distance, 1.0) }
  right = min(control.x + control.width, button.x + button.width)
  ((max(control.x, button.x) + right) / 2.0, middle(control).1 - top)
}

fn tap_at(tab: BrowserTab, point: (F64, F64), held: Duration = 0ms) {
  tab.finger_down(css("body"), point.0, point.1)
  wait(held)
  tab.finger_up()
}

// She has an offcut of 100, and Step is ready to be saved.
fn about_to_add_step() -> BrowserTab {
  tab = open_phone()
  tab.type("Offcut", "100")
  draft_obstacle(tab, step)
  tab
}

fn has_her_offcut(tab: BrowserTab) -> Bool {
  cuts(tab) == ["100", "338", "334"] and marked(tab) == ["1"] and moved(tab) == ""
}

test "two taps on an obstacle's Save or Cancel leave her offcut" {
  set_time_limit(120s)
  (label, behind, gap, held) = each(
    ("Save", "#slide", 150ms, 0ms),
    ("Save", "#slide", 300ms, 0ms),
    ("Cancel", "#slide", 150ms, 0ms),
    ("Save", center_it, 300ms, 300ms),
  )

  tab = about_to_add_step()
  button = tab.bounding_box(label)
  tab.tap(label)
  point = bring_behind(tab, tab.bounding_box(css(behind)), button)
  wait(gap)
  tap_at(tab, point, held: held)
  expect listed_obstacles(tab).join(",") == if label == "Save" { "Step" } else { "" }
  expect has_her_offcut(tab)
}

test "so do two clicks of the mouse" {
  tab = about_to_add_step()
  button = tab.bounding_box("Save")
  tab.click("Save")
  (x, y) = bring_behind(tab, tab.bounding_box(css("#slide")), button)
  tab.point_at(css("body"), x, y)
  tab.pointer_down()
  tab.pointer_up()
  expect has_her_offcut(tab)
}

fn all_that_shows(tab: BrowserTab) -> (Text, List<Text>) {
  (tab.screen(), tab.texts(css(":focus")))
}

test "a second tap on a dialog's button does nothing, whichever control is behind it" {
  set_time_limit(5m)
  tab = open_phone()
  tab.type("Offcut", "100")
  add_obstacle(tab, step)
  tab.click(each("Edit Step", "Edit the 30° elbow"))
  label = each("Save", "Cancel", "Remove")
  button = tab.bounding_box(label)
  tab.tap(label)
  wait(300ms)
  (saved, shown) = (all_that_is_saved(tab), all_that_shows(tab))

  // These are the ones that some scroll puts behind the button.
  page = tab.bounding_box(css("body"))
  (highest, lowest) = (page.y + middle(button).1, page.y + page.height - 844.0 + middle(button).1)
  behind = tab.bounding_boxes(css(controls)).filter(control => {
    highest < middle(control).1 < lowest and BoundingBox { ..control, y: button.y }.overlaps(button)
  })

  expect behind.size >= 5

  for control in behind {
    moved_by = page_top(tab) - page.y
    tap_at(tab, bring_behind(tab, BoundingBox { ..control, y: control.y + moved_by }, button))
    expect all_that_is_saved(tab) == saved and all_that_shows(tab) == shown
  }
}

test "a tap somewhere else, or in the same place a while later, counts" {
  tab = about_to_add_step()
  button = tab.bounding_box("Save")
  tab.tap("Save")
  point = bring_behind(tab, tab.bounding_box(css(center_it)), button)
  if each(false, true) {
    wait(600ms)
    tap_at(tab, point)
  } else {
    tab.tap("Last piece")
  }

  expect cuts(tab) == ["156", "338", "278"]
}

test "the keys still work straight after two taps" {
  tab = about_to_add_step()
  button = tab.bounding_box("Save")
  tab.tap("Save")
  tap_at(tab, bring_behind(tab, tab.bounding_box(css("#slide")), button))
  tab.press_in("Center it", "enter")
  expect cuts(tab) == ["156", "338", "278"]
}
