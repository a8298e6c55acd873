import test_tabs { BrowserTab, css, open_tab }
import ../helpers { Reading, choose, cuts, expect_mark_to_face, expect_to_arrive, measure }

with test_tabs

fn reading(tab: BrowserTab) -> (Text, Text?) {
  (tab.texts(css(".turn")).join(""), tab.attribute(css(".dial .arm"), "transform"))
}

test "the first elbow turns toward B, in each of the four directions" {
  tab = open_tab("/")
  tab.click("Right")

  // The tangent is 200 over 150.
  expect reading(tab) == ("53.1° clockwise", "rotate(53.1)")
  expect tab.attribute(css(".swept"), "d") == "M0 0V-62A62 62 0 0 1 49.6 -37.2Z"
  tab.click("Down")
  expect reading(tab) == ("126.9° clockwise", "rotate(126.9)")
  tab.click("Left")
  expect reading(tab) == ("126.9° counterclockwise", "rotate(-126.9)")
  expect tab.attribute(css(".swept"), "d") == "M0 0V-62A62 62 0 0 0 -49.6 37.2Z"
  tab.click("Up")
  expect reading(tab) == ("53.1° counterclockwise", "rotate(-53.1)")
}

test "an offset in one direction needs no turn, a quarter or a half" {
  tab = open_tab("/")
  tab.click("Right")
  measure(tab, 0, 200, 700)
  expect reading(tab) == ("0.0° straight up", "rotate(0.0)")
  tab.click("Down")
  expect reading(tab) == ("180.0° straight down", "rotate(180.0)")
  measure(tab, 200, 0, 700)
  expect reading(tab) == ("90.0° clockwise", "rotate(90.0)")
}

test "a plumber who follows the page arrives at B, in each of eight directions" {
  set_time_limit(120s)
  tab = open_tab("/")
  choose(tab, "30")
  for (rightward, upward) in [
    (0, 410), (130, 370), (290, 0), (520, -85), (0, -160), (-75, -330), (-240, 0), (-455, 215),
  ] {
    measure(tab, rightward.abs(), upward.abs(), 1500)
    tab.click(if rightward < 0 { "Left" } else { "Right" })
    tab.click(if upward < 0 { "Down" } else { "Up" })
    elbows = tab.texts(css(".chosen :is(strong, small)")).join(" ")
    turn = reading(tab).0
    expect_to_arrive(Reading { elbows, cuts: cuts(tab), turn }, 1500, rightward, upward)
    expect_mark_to_face(tab.texts(css(".mark")).join(""), turn, 32, rightward, upward)
    expect tab.name_of(css(".dial")) == "The first elbow, seen from A: {turn}"
  }
}

test "the turn is given as a distance around the pipe" {
  tab = open_tab("/")

  // 53.13° is 0.1476 of a circle, and the circles are 100.5 and 345.6 around.
  expect tab.texts(css(".mark b")) == ["15 mm"]
  tab.type("Pipe’s outside diameter", "110")
  expect tab.texts(css(".mark b")) == ["51 mm"]

  // Downward, it's 126.87°, which is 0.3524 of a circle.
  tab.click("Down")
  expect tab.texts(css(".mark b")) == ["122 mm"]
  tab.type("Pipe’s outside diameter", "0")
  expect tab.count(css(".mark b")) == 0
  tab.type("Pipe’s outside diameter", "")
  expect tab.texts(css(".mark")) == ["Give the diameter, to measure the turn with a tape."]
  expect tab.is_visible("Cut list")
}

fn expect_mark(tab: BrowserTab, mark: Str, miss: Int) {
  expect tab.texts(css(".mark, .miss")) == [
    "With a tape, that’s {mark} mm around the pipe from its top.",
    "Each millimeter that the mark is off moves the second elbow by {miss} mm, so check against B before you fix the joint.",
  ]
}

fn last_copied_line(tab: BrowserTab) -> Text {
  tab.click("Copy the list")
  (tab.copied() else "").cut_last('\n').1 else ""
}

test "the mark is to half a millimeter, and she's told what's at stake" {
  tab = open_tab("/")
  expect_mark(tab, "15", 16)
  tab.click("Down")
  expect_mark(tab, "35.5", 16)
  expect last_copied_line(tab)
    == "Tape mark: 35.5 mm around the pipe from its top, for an outside diameter of 32 mm"
  tab.type("Pipe’s outside diameter", "110")
  expect_mark(tab, "122", 5)
}

test "a pipe that goes straight down is marked half way around" {
  tab = open_tab("/")
  measure(tab, 0, 150, 700)
  tab.click("Down")
  expect tab.texts(css(".turn")) == ["180.0° straight down"]
  expect_mark(tab, "50.5", 9)
}

test "with no diameter, there's no mark to warn of or to copy" {
  tab = open_tab("/")
  tab.type("Pipe’s outside diameter", each("", "0", "3x"))
  expect tab.texts(css(".mark, .miss")) == ["Give the diameter, to measure the turn with a tape."]
  expect last_copied_line(tab)
    == "Rotate the first elbow from the top, looking from A: 53.1° counterclockwise"
}
