import test_tabs { BrowserTab, css, open_tab }
import ../helpers { measure }

with test_tabs

fn reading(tab: BrowserTab) -> (Text, Text?) {
  (tab.texts(css(".turn")).join(""), tab.attribute(css(".dial .arm"), "transform"))
}

test "the first elbow turns toward B, in each of the four directions" {
  tab = open_tab("/")
  tab.click("Right")

  // The tangent is 200 over 150.
  expect reading(tab) == ("53.1° clockwise", "rotate(53.1)")
  expect tab.attribute(css(".swept"), "d") == "M0 0V-62A62 62 0 0 1 49.6 -37.2Z"
  tab.click("Down")
  expect reading(tab) == ("126.9° clockwise", "rotate(126.9)")
  tab.click("Left")
  expect reading(tab) == ("126.9° counterclockwise", "rotate(-126.9)")
  expect tab.attribute(css(".swept"), "d") == "M0 0V-62A62 62 0 0 0 -49.6 37.2Z"
  tab.click("Up")
  expect reading(tab) == ("53.1° counterclockwise", "rotate(-53.1)")
}

test "an offset in one direction needs no turn, a quarter or a half" {
  tab = open_tab("/")
  tab.click("Right")
  measure(tab, 0, 200, 700)
  expect reading(tab) == ("0.0° straight up", "rotate(0.0)")
  tab.click("Down")
  expect reading(tab) == ("180.0° straight down", "rotate(180.0)")
  measure(tab, 200, 0, 700)
  expect reading(tab) == ("90.0° clockwise", "rotate(90.0)")
}

test "the turn is given as a distance around the pipe" {
  tab = open_tab("/")

  // 53.13° is 0.1476 of a circle, and the circles are 100.5 and 345.6 around.
  expect tab.texts(css(".mark b")) == ["15 mm"]
  tab.type("Pipe’s outside diameter", "110")
  expect tab.texts(css(".mark b")) == ["51 mm"]
  tab.type("Pipe’s outside diameter", "")
  expect tab.texts(css(".mark")) == ["Give the diameter, to measure the turn with a tape."]
  expect tab.is_visible("Cut list")
}
