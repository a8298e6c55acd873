import test_tabs { BrowserTab, css, open_tab }
import ../helpers { choose, measure, points_of }

// The width of a drawn triangle over its height, going from its first corner to its last.
fn proportion(tab: BrowserTab, sheet: Str) -> Text {
  points = points_of(tab, "{sheet} polygon")
  ((points[2].0 - points[0].0) / (points[0].1 - points[2].1)).to_fixed(2)
}

test "the triangles have their true shapes, and show their working" with test_tabs {
  tab = open_tab("/")
  measure(tab, 100, 200, 1000)
  choose(tab, "22.5")
  expect tab.texts(css("dt")) == ["True offset", "Rotation", "Travel", "Advance"]
  expect tab.texts(css("dd")) == [
    "√(100² + 200²) = 224",
    "atan(100 ÷ 200) = 26.6°",
    "223.61 ÷ sin 22.5° = 584",
    "223.61 × cot 22.5° = 540",
  ]
  expect tab.texts(css(".across .tag"))
    == ["A", "B", "26.6°", "sideways 100", "up 200", "true offset 224"]
  expect tab.texts(css(".along .tag")) == ["22.5°", "advance 540", "travel 584", "true offset 224"]
  expect proportion(tab, ".across") == "-0.50" and proportion(tab, ".along") == "2.41"

  tab.click("Down")
  expect tab.texts(css("dd"))[1] == "180° − atan(100 ÷ 200) = 153.4°"
  expect proportion(tab, ".across") == "0.50"
}

fn center_of(tab: BrowserTab, letter: Str) -> (F64, F64) {
  at = tab.texts(css(".across .tag")).find(letter) else panic("that end isn't marked")
  moved = tab.attribute(css(".across .tag:nth-child({at + 1} of .tag)"), "transform") else ""
  numbers =
    moved.replace("translate(", "").replace(")", "").words().list().filter_map(it => it.to_float())
  (numbers[0], numbers[1])
}

// The direction from one spot on the screen to another, in degrees clockwise from straight up.
fn bearing(from: (F64, F64), to: (F64, F64)) -> F64 {
  (to.0 - from.0).atan2(from.1 - to.1).to_degrees()
}

test "the triangle across the run marks A, B and the turn from straight up to B" with test_tabs {
  tab = open_tab("/")
  for (button, turn) in [("Right", 53.1), ("Down", 126.9), ("Left", -126.9), ("Up", -53.1)] {
    tab.click(button)
    (a, b) = (center_of(tab, "A"), center_of(tab, "B"))
    expect bearing(a, b).is_near(turn, 0.1)
    arrow = points_of(tab, ".across .arrow")
    for (at, share) in [(0, 0.0), (12, 0.5), (24, 1.0)] {
      expect bearing(a, arrow[at]).is_near(share * turn, 0.1)
    }

    expect tab.texts(css(".across .tag"))[2] == "{turn.abs().to_fixed(1)}°"
  }
}

test "triangles that are only lines are still worked out" with test_tabs {
  tab = open_tab("/")
  measure(tab, 300, 0, 1000)
  choose(tab, "90")
  expect tab.texts(css("dd")) == ["√(300² + 0²) = 300", "300 ÷ sin 90° = 300", "300 × cot 90° = 0"]
  expect proportion(tab, ".along") == "0.00"
}

test "a calculator gets the answer that's shown, even when it's nearly a half" with test_tabs {
  tab = open_tab("/")

  // The true offset is 14.4222, and 14.42 would give an advance of 72.49.
  measure(tab, 8, 12, 700)
  expect tab.texts(css("dd"))[2..] == ["14.422 ÷ sin 11.25° = 74", "14.422 × cot 11.25° = 73"]

  // It's 100.4988, and 100.50 would round up.
  measure(tab, 100, 10, 700)
  expect tab.texts(css("dd"))[2..] == ["100.499 ÷ sin 45° = 142", "100.499 × cot 45° = 100"]
}

// The calculator here has sines and cosines to twelve places.
fn expect_working_to_agree(offset: Offset, bend: Angle) {
  shown = unrounded(offset, bend).to_float() else panic("that's no number")
  (sin, cos) = (F64(sine(bend)) / 1e12, F64(cosine(bend)) / 1e12)
  expect (shown / sin).round() == F64(offset.travel(bend))
  expect (shown * cos / sin).round() == F64(offset.advance(bend))
  expect shown.round() == F64(offset.true_offset())
}

test "the working gives the page's answers for every small offset" {
  angles: List<Angle> = [1.00, 11.25, 22.50, 30.00, 45.00, 60.00, 87.50, 90.00]
  for sideways in 1..=110 {
    for vertical in 0..=sideways {
      for bend in angles { expect_working_to_agree(Offset { sideways, vertical }, bend) }
    }
  }
}

test "the working gives the page's answers for any offset" (offset: Offset, bend: Angle) {
  expect_working_to_agree(offset, bend)
}
