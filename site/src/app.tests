import test_tabs { BrowserTab, css, open_tab }
import ./helpers { add_elbow, add_obstacle, cuts, measure, problems, slider, step }
import ./obstacle { Obstacle }

with test_tabs

test "the example in README.md runs as shown" {
  tab = open_tab("/")
  measure(tab, 300, 400, 1201)
  tab.click("Right")
  add_elbow(tab, "45", "25", "40")
  expect tab.texts(css(".sums td:last-child")) == ["= 350", "= 707", "= 351"]
  tab.click("Copy the list")
  expect tab.copied() == """
    Right 300 mm, Up 400 mm, in 1201 mm of room
    For two 45° elbows (Socket 25 · center to mouth 40)
    1. A to the first elbow: 335 mm
    2. Between the elbows: 677 mm
    3. Second elbow to B: 336 mm
    Rotate the first elbow from the top, looking from A: 36.9° clockwise
    Tape mark: 10.5 mm around the pipe from its top, for an outside diameter of 32 mm
    """
}

test "a measurement that can't be read is pointed out until it's mended" {
  tab = open_tab("/")
  for typed in ["", "12.5", "-3", "100001"] {
    tab.type("Room along the run", typed)
    expect tab.value("Room along the run") == typed
    expect tab.attribute("Room along the run", "aria-invalid") == "true"
    expect problems(tab) == ["Enter whole millimeters, from 0 to 100000."]
    expect tab.is_visible("Finish the measurements to see the route.")
  }

  tab.type("Room along the run", "900")
  expect tab.count(css(".problem")) == 0
  expect not tab.is_visible("Finish the measurements to see the route.")
}

test "the diameter and the clearance are with the measurements, even when there's no route" {
  tab = open_tab("/")
  tab.type("Room along the run", "5")
  expect tab.texts(css(".measurements label"))[5..] == ["Clearance", "Pipe’s outside diameter"]
  expect tab.value("Clearance") == "10"
  expect tab.has_text(css(".measurements"), "Allow for the fittings’ extra width.")
}

test "with no obstacles, the cuts need neither the diameter nor the clearance" {
  tab = open_tab("/")
  tab.type("Pipe’s outside diameter", each("", "0"))
  tab.type("Clearance", "")
  expect problems(tab)
    == ["Enter whole millimeters, from 0 to 100000.", "Enter whole millimeters, from 1 to 100000."]
  expect cuts(tab) == ["217", "338", "217"]
}

test "the page fits a small phone and a laptop, even with the longest numbers" {
  tab = open_tab("/")
  measure(tab, 100_000, 99_999, 100_000)
  for width in [340, 820, 1100, 1300] {
    tab.resize(width, 800)
    expect not tab.overflows_horizontally(css("html"))
    expect not tab.overflows_horizontally(css(".cut-list"))
  }
}

test "on a phone, the cut list comes straight after the measurements and the obstacles" {
  tab = open_tab("/")
  add_obstacle(tab, step)
  if each(false, true) { tab.click("العربية") }
  tab.resize(390, 800)
  [measurements, obstacles, cut_list] = [".measurements", ".obstacles", ".cut-list"].map(
    panel => tab.bounding_box(css(panel)).y
  ) else panic("a panel is missing")
  expect measurements < obstacles < cut_list
  others = tab.bounding_boxes(css(".panel:not(.measurements, .obstacles, .cut-list, .paper-only)"))
  expect others.size == 8 and others.all(panel => panel.y > cut_list)
}

test "on a phone, an obstacle is entered without scrolling sideways, whatever its name" {
  set_time_limit(120s)
  tab = open_tab("/")
  tab.resize(each(340, 390), 700)
  add_obstacle(tab, Obstacle { ..step, name: "W".repeat(90) })
  if each(false, true) { tab.click("العربية") }
  expect cuts(tab) == ["156", "338", "278"]
  expect not tab.overflows_horizontally(css("html, .panel"))

  tab.click(css(".obstacles .edit"))
  (page, frame) = (tab.bounding_box(css("html")), tab.bounding_box(css("dialog")))
  expect 0.0 <= frame.x and frame.x + frame.width <= page.width
  expect not tab.overflows_horizontally(css("dialog"))
  for box in tab.bounding_boxes(css("dialog :is(input, button)")) {
    expect frame.x <= box.x and box.x + box.width <= frame.x + frame.width
  }
}

fn has_focus(tab: BrowserTab) -> Bool { tab.count(css(":focus:not(:disabled)")) == 1 }

// It tabs from the first button to the last, so it also meets any that's added later. In the
// smaller room, the slider can't move.
test "no button that's pressed by keyboard leaves nothing with the focus" {
  set_time_limit(120s)
  tab = open_tab("/")
  tab.type(slider, "100")
  tab.press_in("Turn the drawing by dragging, or with the arrow keys", "left")
  tab.type("Room along the run", each("700", "354"))

  // Otherwise she would end up with this elbow, which can slide in either room.
  tab.click("Edit the 90° elbow")
  tab.click("Remove")

  // Past the last control, the focus leaves the page or comes round to the first.
  tab.focus("Copy the list")
  while has_focus(tab) and tab.count(css("hgroup + * a:focus")) == 0 {
    if tab.count(css("button:focus")) == 1 {
      tab.press("enter")
      if tab.count(css("dialog")) > 0 { tab.press("escape") }
      expect has_focus(tab)
    }

    tab.press("tab")
  }

  expect tab.is_disabled("Center it") and not tab.is_visible("Reset the view")
}

test "no way out of the elbow dialog leaves nothing with the focus" {
  tab = open_tab("/")
  tab.press_in("Edit the 30° elbow", "enter")
  tab.type("Socket depth", "18")
  tab.press_in(each("Save", "Cancel", "Remove"), "enter")
  expect has_focus(tab)
  if tab.is_visible("Undo") {
    tab.press_in("Undo", "enter")
    expect has_focus(tab)
  }
}

test "no sequence of clicks and keys breaks the page" {
  set_time_limit(120s)
  open_tab("/").run_random_steps(60)
}
