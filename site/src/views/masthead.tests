import test_tabs { open_tab }
import ../helpers { choose, measure }

with test_tabs

test "the list is copied with all that's needed to make the offset" {
  tab = open_tab("/")
  measure(tab, 300, 400, 1201)
  choose(tab, "30")
  tab.click("Down")
  tab.click("Copy the list")
  expect tab.copied() == """
    Left 300 mm, Down 400 mm, in 1201 mm of room
    For two 30° elbows (Socket 22 · center to mouth 28)
    1. A to the first elbow: 161 mm
    2. Between the elbows: 988 mm
    3. Second elbow to B: 162 mm
    Rotate the first elbow from the top, looking from A: 143.1° counterclockwise
    """
  expect tab.is_visible("Copied, ready to paste in a message.")
}

test "there's nothing to copy or print without a route" {
  tab = open_tab("/")
  expect not tab.is_disabled("Print")
  tab.type("Room along the run", "5")
  expect tab.is_disabled("Copy the list") and tab.is_disabled("Print")
}
