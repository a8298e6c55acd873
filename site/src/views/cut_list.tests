import test_tabs { css, open_tab }
import ../helpers { choose, cuts, measure }

with test_tabs

test "the cut list follows the measurements and the elbow" {
  tab = open_tab("/")
  measure(tab, 300, 400, 1201)

  // At 45° the advance is 500, the travel is 707 and each allowance is 8.
  expect cuts(tab) == ["342", "691", "343"]
  expect tab.texts(css(".total")) == ["1376 mm of pipe in all, before saw cuts"]

  // At 30° they're 866, 1000 and 6.
  choose(tab, "30")
  expect cuts(tab) == ["161", "988", "162"]
  expect tab.texts(css(".cut-list .badge")) == ["For two 30° elbows"]
  expect tab.texts(css(".piece-number")) == ["1", "2", "3"]
  expect tab.texts(css(".cut-list .name"))
    == ["A to the first elbow", "Between the elbows", "Second elbow to B"]
}

test "each bar shows its piece and the depth of its sockets" {
  tab = open_tab("/")
  tab.type("Coupling socket", "15")
  for piece, widths in [["217", "15", "22"], ["338", "22", "22"], ["217", "22", "15"]] {
    for part, width in widths {
      rect = css(".cut-list li:nth-child({piece + 1}) rect:nth-child({part + 1})")
      expect tab.attribute(rect, "width") == width
    }
  }

  for piece, x in ["195", "316", "202"] {
    expect tab.attribute(css(".cut-list li:nth-child({piece + 1}) rect:last-child"), "x") == x
  }
}

test "the list says so when it isn't for the elbow that was chosen" {
  tab = open_tab("/")
  choose(tab, "30")
  expect tab.count(css(".cut-list .alert")) == 0
  tab.type("Room along the run", "500")
  expect tab.texts(css(".cut-list .alert"))
    == ["The 30° elbow that you chose doesn’t work here, so this list is for another."]
  expect tab.texts(css(".cut-list .badge")) == ["For two 45° elbows"]
}

test "there's nothing to cut when there's no route" {
  tab = open_tab("/")
  tab.type("Room along the run", "121")
  expect cuts(tab).is_empty() and tab.has_text(css(".notice"), "None of your elbows works here.")
  tab.type("Room along the run", "70x")
  expect cuts(tab).is_empty() and tab.is_visible("Finish the measurements to see the route.")
  measure(tab, 0, 0, 650)
  expect cuts(tab).is_empty()
  expect tab.is_visible(
    "The pipes are in line, so they need no elbows. There are 650 mm between them."
  )
}
