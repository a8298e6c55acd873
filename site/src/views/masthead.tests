import test_tabs { css, open_tab }
import ../helpers { choose, cuts, measure }

with test_tabs

test "the list is copied with all that's needed to make the offset" {
  tab = open_tab("/")
  measure(tab, 300, 400, 1201)
  choose(tab, "30")
  tab.click("Down")
  tab.click("Copy the list")
  expect tab.copied() == """
    Left 300 mm, Down 400 mm, in 1201 mm of room
    For two 30° elbows (Socket 22 · center to mouth 28)
    1. A to the first elbow: 161 mm
    2. Between the elbows: 988 mm
    3. Second elbow to B: 162 mm
    Rotate the first elbow from the top, looking from A: 143.1° counterclockwise
    """
  expect tab.is_visible("Copied, ready to paste in a message.")
}

test "there's nothing to copy or print without a route" {
  tab = open_tab("/")
  expect not tab.is_disabled("Print")
  tab.type("Room along the run", "5")
  expect tab.is_disabled("Copy the list") and tab.is_disabled("Print")
}

test "the same job can be carried on in Arabic" {
  tab = open_tab("/")
  measure(tab, 300, 400, 1000)
  tab.click("العربية")
  expect tab.attribute(css("html"), "dir") == "rtl"
  tab.type("المسافة المتاحة طوليًا", "١٢٠١")
  expect cuts(tab) == ["342", "691", "343"]
  expect tab.texts(css(".turn")) == ["36.9° عكس عقارب الساعة"]
  tab.click("English")
  expect tab.is_visible("Cut list") and cuts(tab) == ["342", "691", "343"]
}
