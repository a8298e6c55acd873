import test_tabs { BoundingBox, BrowserTab, css, open_blank_tab, open_tab }
import ../helpers {
  add_obstacle, choose, fill_obstacle, measure, points_of, riser, slider, step_at,
}

with test_tabs

// The steps from A to the first elbow, to the second and to B, to the scale of a room of 1000.
fn steps(tab: BrowserTab, sheet: Str) -> List<(Int, Int)> {
  var stops = List<(F64, F64)>()
  for i in 1..=tab.count(css("{sheet} .tube")) {
    tube = "{sheet} .tube:nth-child({i} of .tube)"
    if tab.attribute(css(tube), "data-material") != "fitting" { continue }
    spine = points_of(tab, "{tube} .shine")
    (p, q) = (spine[(spine.size - 1) / 2], spine[spine.size / 2])
    stops.push(((p.0 + q.0) / 2.0, (p.1 + q.1) / 2.0))
  }

  stops.sort_by(stop => stop.0.ordered_bits())
  scale = 1000.0 / (stops[3].0 - stops[0].0)
  [1, 2, 3].map(
    i => (
      ((stops[i].0 - stops[i - 1].0) * scale).round().to_int_clamped(),
      ((stops[i].1 - stops[i - 1].1) * scale).round().to_int_clamped(),
    )
  )
}

test "the top and side views are to scale, and go the right way" {
  tab = open_tab("/")
  measure(tab, 300, 400, 1000)
  tab.click("Right")
  tab.type(slider, "92")

  // On the screen, y is downward.
  expect steps(tab, ".top") == [(100, 0), (500, 300), (400, 0)]
  expect steps(tab, ".side") == [(100, 0), (500, -400), (400, 0)]
  tab.click("Left")
  tab.click("Down")
  expect steps(tab, ".top") == [(100, 0), (500, -300), (400, 0)]
  expect steps(tab, ".side") == [(100, 0), (500, 400), (400, 0)]
}

test "a long room is drawn shortened, and each drawing says so" {
  tab = open_tab("/")
  measure(tab, 300, 400, 1000)
  expect tab.count(css(".scale-note")) == 0
  measure(tab, 300, 400, 50_000)
  expect tab.count(css(".scale-note")) == 3

  // The room is drawn as the 604 that's needed and twice the travel of 707.
  expect steps(tab, ".top")[1] == (248, -149)
}

test "each drawing names its pipes and gives its lengths" {
  tab = open_tab("/")
  measure(tab, 300, 400, 1201)
  choose(tab, "30")
  tab.click("Down")
  names: List<Text> = ["A", "B", "1", "2", "3"]
  expect tab.texts(css(".corner .tag"))
    == names + ["sideways 300", "down 400", "true offset 500", "advance 866", "travel 1000"]
  expect tab.texts(css(".top .tag"))
    == names + ["167 to center", "advance 866", "168 to center", "sideways 300"]
  expect tab.texts(css(".side .tag")) == names + ["room 1201", "down 400"]
}

test "a side that has no length has no label" {
  tab = open_tab("/")
  measure(tab, 0, 400, 1000)
  choose(tab, "90")
  expect tab.texts(css(".corner .tag"))[5..] == ["up 400", "true offset 400", "travel 400"]
}

test "in a short room, the top view's measurements are off the pipe and beside what they measure" {
  tab = open_tab("/")
  measure(tab, 400, 0, 130)
  for width in [360, 900, 1100, 1300] {
    tab.resize(width, 800)
    pipe = tab.bounding_boxes(css(".top .tube .body"))
    for label in tab.bounding_boxes(css(".top .tag:is([data-ink=ruler], [data-ink=across])")) {
      expect not pipe.any(part => part.overlaps(label))
    }

    expect tab.texts(css(".top .tag"))[5..] == ["65 to center", "65 to center", "sideways 400"]
    dots = tab.bounding_boxes(css(".top .leader[data-ink=ruler] circle"))
    for i, label in tab.bounding_boxes(css(".top .tag[data-ink=ruler]")) {
      dot = dots[i]
      expect label.overlaps(BoundingBox {
        x: dot.x - 6.0,
        y: dot.y - 6.0,
        width: 16.0,
        height: 16.0,
      })
    }
  }
}

// The centers of the two elbows, which are the ends of the travel.
fn elbow_centers(tab: BrowserTab, sheet: Str) -> ((F64, F64), (F64, F64)) {
  corners = points_of(tab, "{sheet} .triangle[data-ink=along] polygon")
  (corners[0], corners[2])
}

// The corners of a block's side, counting near, far, bottom, top, left and right from 1.
fn side_of(tab: BrowserTab, sheet: Str, side: Int) -> List<(F64, F64)> {
  points_of(tab, "{sheet} .block polygon:nth-child({side})")
}

test "a step begins between the elbows and lies below the pipe, in a room that's drawn shortened" {
  tab = open_tab("/")
  tab.type("Room along the run", "6000")
  add_obstacle(tab, step_at(1500))
  expect tab.count(css(".scale-note")) == 3 and tab.count(css(".far-note")) == 0
  expect tab.texts(css(".tag[data-ink=obstacle]")) == ["Step", "Step", "Step"]

  // The first elbow is 1264 from A, so the step begins 236 into the advance of 250.
  (first, second) = elbow_centers(tab, ".side")
  for (x, _) in side_of(tab, ".side", 1) {
    expect ((x - first.0) / (second.0 - first.0)).is_near(236.0 / 250.0, 0.001)
  }

  for (_, y) in side_of(tab, ".side", 4) {
    expect ((y - first.1) / (second.1 - first.1)).is_near(100.0 / 150.0, 0.001)
  }

  // On the screen, y is downward. Only the faces that are seen edge on are outlined.
  expect side_of(tab, ".side", 3).all(((_, y)) => y > first.1)
  expect [".corner", ".top", ".side"].map(sheet => tab.count(css("{sheet} .wall"))) == [2, 1, 2]
}

test "an obstacle stays on its own side in the top view, and is painted behind the pipe" {
  tab = open_tab("/")
  add_obstacle(tab, riser)
  for (button, share) in [("Left", 120.0 / 200.0), ("Right", -120.0 / 200.0)] {
    tab.click(button)
    (first, second) = elbow_centers(tab, ".top")
    for (_, y) in side_of(tab, ".top", 5) {
      expect ((y - first.1) / (second.1 - first.1)).is_near(share, 0.001)
    }
  }

  expect tab.count(css(".block:has(~ .tube)")) == 3 and tab.count(css(".tube ~ .block")) == 0
}

test "an obstacle that's far away is drawn at the edge, and each drawing says so" {
  tab = open_tab("/")
  tab.click("Add an obstacle")
  fill_obstacle(tab, "Roof", [("Bottom face", "100000 Up")])
  expect tab.count(css(".far-note")) == 3
  (first, second) = elbow_centers(tab, ".side")
  expect side_of(tab, ".side", 3).all(((_, y)) => 0.0 < y < second.1) and first.1 - second.1 > 40.0
}

const turntable = "Turn the drawing by dragging, or with the arrow keys"

fn across_triangle(tab: BrowserTab) -> List<(F64, F64)> {
  points_of(tab, ".corner .triangle[data-ink=across] polygon")
}

test "the corner view turns while it's dragged, and can be put back" {
  tab = open_tab("/")
  at_first = across_triangle(tab)
  tab.point_at(turntable, 100, 100)
  tab.point_at(turntable, 120, 100)
  expect across_triangle(tab) == at_first

  // This is 46° around and 26° down, to look straight along the run from A.
  tab.pointer_down()
  tab.point_at(turntable, 235, 35)
  tab.pointer_up()
  tab.point_at(turntable, 300, 200)
  [start, corner, end] = across_triangle(tab) else { panic("that's no triangle") }
  expect start.1 == corner.1 and corner.0 == end.0
  expect ((start.0 - corner.0) / (corner.1 - end.1)).is_near(200.0 / 150.0, 0.001)

  tab.click("Reset the view")
  expect across_triangle(tab) == at_first
}

// A finger gets a new id each time that it comes down, so only a mouse or a pen could go on
// turning.
test "a drag that the browser cancels stops turning the view, and the next one turns it" {
  tab = open_tab("/")
  at_first = across_triangle(tab)
  tab.point_at(turntable, 100, 100)
  tab.pointer_down()
  tab.point_at(turntable, 140, 100)
  when_canceled = across_triangle(tab)
  expect when_canceled != at_first

  tab.fire_event(turntable, "pointercancel")
  tab.point_at(turntable, 220, 140)
  expect across_triangle(tab) == when_canceled

  tab.pointer_up()
  tab.pointer_down()
  tab.point_at(turntable, 260, 140)
  expect across_triangle(tab) != when_canceled
}

test "a drag that's let go outside the drawing stops turning it" {
  tab = open_tab("/")
  tab.point_at(turntable, 100, 100)
  tab.pointer_down()
  tab.point_at(turntable, 60, 100)
  tab.point_at(css(".measurements h2"), 5, 5)
  tab.pointer_up()
  when_let_go = across_triangle(tab)
  tab.point_at(turntable, 100, 100)
  tab.point_at(turntable, 200, 150)
  expect across_triangle(tab) == when_let_go
}

test "the arrow keys turn the corner view" {
  tab = open_tab("/")
  at_first = across_triangle(tab)
  for (there, back) in [("left", "right"), ("up", "down")] {
    tab.press_in(turntable, there)
    expect across_triangle(tab) != at_first
    tab.press_in(turntable, back)
    expect across_triangle(tab) == at_first
  }
}

test "after Reset the view, the drawing has the focus" {
  tab = open_tab("/")
  at_first = across_triangle(tab)
  tab.press_in(turntable, "left")
  tab.press_in("Reset the view", "enter")
  expect tab.is_focused(turntable) and across_triangle(tab) == at_first
}

test "a finger that goes on to scroll the page stops turning the view" {
  tab = open_blank_tab()
  tab.add_touch_screen()
  tab.visit("/")
  tab.finger_down(turntable, 100, 200)
  tab.finger_move(turntable, 100, 60)
  tab.finger_up()
  after_scroll = across_triangle(tab)
  tab.point_at(turntable, 100, 200)
  tab.point_at(turntable, 200, 250)
  expect across_triangle(tab) == after_scroll
}
