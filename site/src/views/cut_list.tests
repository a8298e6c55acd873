import test_tabs { css, open_tab }
import ../helpers { add_obstacle, beam, choose, cuts, measure, moved, riser, slider, step, step_at }

with test_tabs

test "the cut list follows the measurements and the elbow" {
  tab = open_tab("/")
  measure(tab, 300, 400, 1201)

  // At 45° the advance is 500, the travel is 707 and each allowance is 8.
  expect cuts(tab) == ["342", "691", "343"]
  expect tab.texts(css(".total")) == ["1376 mm of pipe in all, before saw cuts"]

  // At 30° they're 866, 1000 and 6.
  choose(tab, "30")
  expect cuts(tab) == ["161", "988", "162"]
  expect tab.texts(css(".cut-list .badge")) == ["For two 30° elbows"]
  expect tab.texts(css(".piece-number")) == ["1", "2", "3"]
  expect tab.texts(css(".cut-list .name"))
    == ["A to the first elbow", "Between the elbows", "Second elbow to B"]
}

test "each bar shows its piece and the depth of its sockets" {
  tab = open_tab("/")
  tab.type("Coupling socket", "15")
  for piece, widths in [["217", "15", "22"], ["338", "22", "22"], ["217", "22", "15"]] {
    for part, width in widths {
      rect = css(".cut-list li:nth-child({piece + 1}) rect:nth-child({part + 1})")
      expect tab.attribute(rect, "width") == width
    }
  }

  for piece, x in ["195", "316", "202"] {
    expect tab.attribute(css(".cut-list li:nth-child({piece + 1}) rect:last-child"), "x") == x
  }
}

test "sliding the offset trades length between the straight pieces" {
  tab = open_tab("/")
  expect tab.attribute(slider, "min") == "44" and tab.attribute(slider, "max") == "390"
  tab.type(slider, "100")
  expect cuts(tab) == ["100", "338", "334"]
  tab.reload()
  expect cuts(tab) == ["100", "338", "334"]
  tab.click("Center it")
  expect cuts(tab) == ["217", "338", "217"] and tab.value(slider) == "217"
}

test "after Center it, the slider has the focus" {
  tab = open_tab("/")
  tab.press_in(slider, "right")
  tab.press_in("Center it", "enter")
  expect tab.is_focused(slider) and cuts(tab) == ["217", "338", "217"]
}

test "an offset that was slid still leaves pipe for the sockets when the room shrinks" {
  tab = open_tab("/")
  tab.type(slider, "390")
  tab.type("Room along the run", "400")
  expect cuts(tab) == ["90", "338", "44"] and tab.value(slider) == "90"
  tab.type("Room along the run", "2000")
  expect cuts(tab) == ["390", "338", "1344"] and tab.value(slider) == "390"
  tab.type("Room along the run", "354")
  expect cuts(tab) == ["44", "338", "44"] and tab.is_disabled(slider)
}

test "the bare pipe shows on each piece, wherever the offset is slid" {
  tab = open_tab("/")
  tab.type(slider, "44")
  tab.type("Bare pipe", "10")
  expect cuts(tab) == ["54", "338", "380"]
  expect tab.attribute(slider, "min") == "54" and tab.attribute(slider, "max") == "380"
  tab.click("Center it")
  expect cuts(tab) == ["217", "338", "217"]
  tab.press_in(slider, "home")
  expect cuts(tab) == ["54", "338", "380"]
  tab.reload()
  expect tab.value("Bare pipe") == "10" and cuts(tab) == ["54", "338", "380"]
}

test "the list says so when it isn't for the elbow that was chosen" {
  tab = open_tab("/")
  choose(tab, "30")
  expect tab.count(css(".cut-list .alert")) == 0
  tab.type("Room along the run", "500")
  expect tab.texts(css(".cut-list .alert"))
    == ["The 30° elbow that you chose doesn’t work here, so this list is for another."]
  expect tab.texts(css(".cut-list .badge")) == ["For two 45° elbows"]
}

test "there's nothing to cut when there's no route" {
  tab = open_tab("/")
  tab.type("Room along the run", "121")
  expect cuts(tab).is_empty() and tab.has_text(css(".notice"), "None of your elbows works here.")
  tab.type("Room along the run", "70x")
  expect cuts(tab).is_empty() and tab.is_visible("Finish the measurements to see the route.")
  measure(tab, 0, 0, 650)
  expect cuts(tab).is_empty()
  expect tab.is_visible(
    "The pipes are in line, so they need no elbows. There are 650 mm between them."
  )
}

test "the slider shows its blocked stretch, and an arrow key jumps over it" {
  tab = open_tab("/")
  expect tab.count(css(".blocked rect")) == 0 and not tab.screen().contains("blocked")
  add_obstacle(tab, riser)
  expect tab.is_visible("First cuts that are blocked: 114 to 320 mm")
  expect cuts(tab) == ["113", "338", "321"]
    and moved(tab) == "Moved 104 mm toward A to clear Riser."

  (toward_b, toward_a) = each(("right", "left"), ("up", "down"))
  tab.press_in(slider, toward_b)
  expect cuts(tab) == ["321", "338", "113"] and moved(tab) == "" and tab.value(slider) == "321"
  tab.press_in(slider, toward_a)
  expect cuts(tab) == ["113", "338", "321"] and moved(tab) == ""
  tab.press_in(slider, toward_a)
  expect cuts(tab) == ["112", "338", "322"]
}

test "the blocked stretch is drawn between the clear places, in either language" {
  tab = open_tab("/")
  add_obstacle(tab, riser)
  if each(false, true) { tab.click("العربية") }
  (track, drawn) = (tab.bounding_box(css("#slide")), tab.bounding_box(css(".blocked rect")))

  // The slider goes from 44 to 390, and its thumb is 16 pixels wide.
  scale = (track.width - 16.0) / 346.0
  expect drawn.overlaps(track)
  expect drawn.x.is_near(track.x + 8.0 + F64(113 - 44) * scale, 1.5)
  expect drawn.width.is_near(F64(321 - 113) * scale, 1.5)
}

test "the slider can't be left in a blocked stretch, even one that runs to its end" {
  tab = open_tab("/")
  for obstacle in [step, beam] { add_obstacle(tab, obstacle) }
  expect tab.is_visible("First cuts that are blocked: 44 to 258, 358 to 622 mm")
  for slid in ["500", "600"] {
    tab.type(slider, slid)
    expect cuts(tab) == ["357", "216", "309"] and tab.value(slider) == "357"
  }

  tab.press_in(slider, "right")
  expect cuts(tab) == ["357", "216", "309"] and moved(tab) == "Moved 243 mm toward A to clear Step."
  tab.press_in(slider, "home")
  expect cuts(tab) == ["259", "216", "407"] and tab.value(slider) == "259"
  expect moved(tab) == "Moved 215 mm toward B to clear Beam."
}

test "an obstacle may block just the slider's last place, or just miss it" {
  tab = open_tab("/")
  add_obstacle(tab, step_at(633))
  expect tab.is_visible("First cuts that are blocked: 390 mm")
  tab.press_in(slider, "end")
  expect cuts(tab) == ["389", "338", "45"] and moved(tab) == "Moved 1 mm toward A to clear Step."

  other = open_tab("/", browser: "other")
  add_obstacle(other, step_at(634))
  expect not other.screen().contains("First cuts that are blocked")
  other.press_in(slider, "end")
  expect cuts(other) == ["390", "338", "44"] and moved(other) == ""
}
