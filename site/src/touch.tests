// On a phone, the finger that scrolls the page also lands on its controls.
import test_tabs { BrowserTab, becomes_true, css }
import ./helpers {
  add_obstacle, all_that_is_saved, controls, cuts, marked, open_phone, slider, step,
}

with test_tabs

// How far along the slider the middle of its thumb is, in the example's room. It's 16 pixels wide.
fn thumb_at(tab: BrowserTab, cut: Int) -> F64 {
  8.0 + (tab.bounding_box(slider).width - 16.0) * F64(cut - 44) / 346.0
}

// Swipes from a point of the target, and says whether the page scrolls, which lags the finger.
fn scrolls(tab: BrowserTab, target: Str, x: F64, y: F64, rightward: F64, downward: F64) -> Bool {
  top = tab.bounding_box(target).y
  tab.finger_down(target, x, y)
  tab.finger_move(target, x + rightward, y + downward)
  tab.finger_up()
  becomes_true(5s, () => (tab.bounding_box(target).y - top) / downward > 0.25)
}

fn scroll_from_slider(tab: BrowserTab, x: F64, drift: F64 = 0.0) {
  tab.hover(slider)  // This brings it on to the screen.
  expect scrolls(tab, slider, x, 12.0, drift, -200.0)
}

test "scrolling from the slider leaves her offcut" {
  tab = open_phone()
  tab.type("Offcut", "300")
  quarter = tab.bounding_box(slider).width / 4.0
  (x, drift) = each((quarter, 0.0), (thumb_at(tab, 300) - 7.0, 0.0), (quarter, 25.0))
  scroll_from_slider(tab, x, drift: drift)
  for _ in 0..2 {
    expect cuts(tab) == ["300", "338", "134"] and tab.value(slider) == "300"
    expect tab.value("Offcut") == "300" and marked(tab) == ["1"]
    tab.reload()
  }
}

test "scrolling from the slider leaves the offset centered, or where it was slid to" {
  tab = open_phone()
  quarter = tab.bounding_box(slider).width / 4.0
  scroll_from_slider(tab, quarter)
  expect cuts(tab) == ["217", "338", "217"]
  tab.type("Room along the run", "900")
  expect cuts(tab) == ["317", "338", "317"]

  tab.type("Room along the run", "700")
  tab.type(slider, "100")
  scroll_from_slider(tab, quarter)
  expect cuts(tab) == ["100", "338", "334"]
}

test "a finger that drags the thumb sideways moves the offset as it goes" {
  tab = open_phone()
  tab.type("Offcut", "300")
  x = thumb_at(tab, 300)
  tab.finger_down(slider, x, 8)
  var last_cut = 300

  // Once it's dragging, it may stray a long way from the track.
  for (leftward, y) in [(40.0, 8.0), (80.0, 8.0), (100.0, -150.0)] {
    tab.finger_move(slider, x - leftward, y)
    [first, _, last] = cuts(tab).filter_map(cut => cut.to_int()) else panic("a cut is missing")
    expect first < last_cut and first + last == 434
    expect thumb_at(tab, first).is_near(x - leftward, 2.0)
    last_cut = first
  }

  tab.finger_up()
  expect cuts(tab)[0] == "{last_cut}" and tab.value("Offcut") == "" and marked(tab).is_empty()
}

test "a sideways drag moves the offset even if it starts far from the thumb" {
  tab = open_phone()
  tab.type("Offcut", "300")
  tab.finger_down(slider, tab.bounding_box(slider).width / 4.0, 8)
  tab.finger_move(slider, 0, 8)
  tab.finger_up()
  expect cuts(tab) == ["44", "338", "390"] and tab.value("Offcut") == "" and marked(tab).is_empty()
}

// Brings a point of the page as near to the middle of the screen as it goes, and says whether a
// swipe from there scrolls.
fn scrolls_from(tab: BrowserTab, x: F64, y: F64, rightward: F64, downward: F64) -> Bool {
  page = css("body")
  tab.point_at(page, 1.0, 400.0 - tab.bounding_box(page).y)
  tab.scroll_by(page, 0.0, y - 400.0 + tab.bounding_box(page).y)
  scrolls(tab, page, x, y, rightward, downward)
}

// It finds the controls for itself, so it also meets any that's added later.
test "no control changes the job under a finger that scrolls" {
  set_time_limit(120s)
  tab = open_phone()
  tab.type("Offcut", "100")
  add_obstacle(tab, step)
  saved = all_that_is_saved(tab)
  top = tab.bounding_box(css("body")).y
  for box in tab.bounding_boxes(css(controls)) {
    // Near either end, the page can only scroll one way.
    y = box.y + box.height / 2.0 - top
    expect scrolls_from(tab, box.x + box.width / 4.0, y, 10.0, if y < 800.0 { -40.0 } else { 40.0 })
    expect all_that_is_saved(tab) == saved
  }

  expect cuts(tab) == ["100", "338", "334"] and marked(tab) == ["1"]
}

// The browser scrolls for any of these, even the ones that go just as far sideways.
test "no swipe that scrolls from the slider changes the job, wherever it starts or heads" {
  set_time_limit(120s)
  tab = open_phone()
  tab.type("Offcut", "300")
  saved = all_that_is_saved(tab)
  track = tab.bounding_box(slider)
  y = track.y + track.height / 2.0 - tab.bounding_box(css("body")).y
  for x in [20.0, thumb_at(tab, 300), track.width - 20.0] {
    for rightward in [-40.0, -30.0, 0.0, 30.0, 40.0] {
      for downward in [-40.0, 40.0] {
        expect scrolls_from(tab, track.x + x, y, rightward, downward)
        expect all_that_is_saved(tab) == saved and tab.value(slider) == "300"
      }
    }
  }
}

test "a tap on the slider moves nothing, and the mouse and the keys still do after it" {
  tab = open_phone()
  tab.type("Offcut", "300")
  tab.tap(slider)
  expect cuts(tab) == ["300", "338", "134"] and marked(tab) == ["1"] and tab.value(slider) == "300"
  tab.press_in(slider, "right")
  expect cuts(tab) == ["301", "338", "133"]

  scroll_from_slider(tab, 20.0)
  tab.click(slider)
  expect cuts(tab) == ["217", "338", "217"]
}
