import test_tabs { BrowserTab, css, open_tab }
import ../helpers { choose, measure, points_of }

with test_tabs

// The steps from A to the first elbow, to the second and to B, to the scale of a room of 1000.
fn steps(tab: BrowserTab, sheet: Str) -> List<(Int, Int)> {
  var stops = List<(F64, F64)>()
  for i in 1..=tab.count(css("{sheet} .tube")) {
    tube = "{sheet} .tube:nth-child({i} of .tube)"
    if tab.attribute(css(tube), "data-material") != "fitting" { continue }
    spine = points_of(tab, "{tube} .shine")
    (p, q) = (spine[(spine.size - 1) / 2], spine[spine.size / 2])
    stops.push(((p.0 + q.0) / 2.0, (p.1 + q.1) / 2.0))
  }

  stops.sort_by(stop => stop.0.ordered_bits())
  scale = 1000.0 / (stops[3].0 - stops[0].0)
  [1, 2, 3].map(
    i => (
      ((stops[i].0 - stops[i - 1].0) * scale).round().to_int_clamped(),
      ((stops[i].1 - stops[i - 1].1) * scale).round().to_int_clamped(),
    )
  )
}

test "the top and side views are to scale, and go the right way" {
  tab = open_tab("/")
  measure(tab, 300, 400, 1000)
  tab.click("Right")
  tab.type("Slide the offset along the run", "92")

  // On the screen, y is downward.
  expect steps(tab, ".top") == [(100, 0), (500, 300), (400, 0)]
  expect steps(tab, ".side") == [(100, 0), (500, -400), (400, 0)]
  tab.click("Left")
  tab.click("Down")
  expect steps(tab, ".top") == [(100, 0), (500, -300), (400, 0)]
  expect steps(tab, ".side") == [(100, 0), (500, 400), (400, 0)]
}

test "a long room is drawn shortened, and each drawing says so" {
  tab = open_tab("/")
  measure(tab, 300, 400, 1000)
  expect tab.count(css(".scale-note")) == 0
  measure(tab, 300, 400, 50_000)
  expect tab.count(css(".scale-note")) == 3

  // The room is drawn as the 604 that's needed and twice the travel of 707.
  expect steps(tab, ".top")[1] == (248, -149)
}

test "each drawing names its pipes and gives its lengths" {
  tab = open_tab("/")
  measure(tab, 300, 400, 1201)
  choose(tab, "30")
  tab.click("Down")
  names: List<Text> = ["A", "B", "1", "2", "3"]
  expect tab.texts(css(".corner .tag"))
    == names + ["sideways 300", "down 400", "true offset 500", "advance 866", "travel 1000"]
  expect tab.texts(css(".top .tag"))
    == names + ["sideways 300", "167 to center", "advance 866", "168 to center"]
  expect tab.texts(css(".side .tag")) == names + ["down 400", "room 1201"]
}

test "a side that has no length has no label" {
  tab = open_tab("/")
  measure(tab, 0, 400, 1000)
  choose(tab, "90")
  expect tab.texts(css(".corner .tag"))[5..] == ["up 400", "true offset 400", "travel 400"]
}
