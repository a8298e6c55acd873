import test_tabs { css, open_tab }
import ../helpers { add_obstacle, beam, cuts, moved, riser, slider, step, step_at }

with test_tabs

test "sliding the offset trades length between the straight pieces" {
  tab = open_tab("/")
  expect tab.attribute(slider, "min") == "44" and tab.attribute(slider, "max") == "390"
  tab.type(slider, "100")
  expect cuts(tab) == ["100", "338", "334"]
  tab.reload()
  expect cuts(tab) == ["100", "338", "334"]
  tab.click("Center it")
  expect cuts(tab) == ["217", "338", "217"] and tab.value(slider) == "217"
}

test "after Center it, the slider has the focus" {
  tab = open_tab("/")
  tab.press_in(slider, "right")
  tab.press_in("Center it", "enter")
  expect tab.is_focused(slider) and cuts(tab) == ["217", "338", "217"]
}

test "an offset that was slid still leaves pipe for the sockets when the room shrinks" {
  tab = open_tab("/")
  tab.type(slider, "390")
  tab.type("Room along the run", "400")
  expect cuts(tab) == ["90", "338", "44"] and tab.value(slider) == "90"
  tab.type("Room along the run", "2000")
  expect cuts(tab) == ["390", "338", "1344"] and tab.value(slider) == "390"
  tab.type("Room along the run", "354")
  expect cuts(tab) == ["44", "338", "44"] and tab.is_disabled(slider)
}

test "the bare pipe shows on each piece, wherever the offset is slid" {
  tab = open_tab("/")
  tab.type(slider, "44")
  tab.type("Bare pipe", "10")
  expect cuts(tab) == ["54", "338", "380"]
  expect tab.attribute(slider, "min") == "54" and tab.attribute(slider, "max") == "380"
  tab.click("Center it")
  expect cuts(tab) == ["217", "338", "217"]
  tab.press_in(slider, "home")
  expect cuts(tab) == ["54", "338", "380"]
  tab.reload()
  expect tab.value("Bare pipe") == "10" and cuts(tab) == ["54", "338", "380"]
}

test "the slider shows its blocked stretch, and an arrow key jumps over it" {
  tab = open_tab("/")
  expect tab.count(css(".blocked rect")) == 0 and not tab.screen().contains("blocked")
  add_obstacle(tab, riser)
  expect tab.is_visible("First cuts that are blocked: 114 to 320 mm")
  expect cuts(tab) == ["113", "338", "321"]
    and moved(tab) == "Moved 104 mm toward A to clear Riser."

  (toward_b, toward_a) = each(("right", "left"), ("up", "down"))
  tab.press_in(slider, toward_b)
  expect cuts(tab) == ["321", "338", "113"] and moved(tab) == "" and tab.value(slider) == "321"
  tab.press_in(slider, toward_a)
  expect cuts(tab) == ["113", "338", "321"] and moved(tab) == ""
  tab.press_in(slider, toward_a)
  expect cuts(tab) == ["112", "338", "322"]
}

test "the blocked stretch is drawn between the clear places, in either language" {
  tab = open_tab("/")
  add_obstacle(tab, riser)
  if each(false, true) { tab.click("العربية") }
  (track, drawn) = (tab.bounding_box(css("#slide")), tab.bounding_box(css(".blocked rect")))

  // The slider goes from 44 to 390, and its thumb is 16 pixels wide.
  scale = (track.width - 16.0) / 346.0
  expect drawn.overlaps(track)
  expect drawn.x.is_near(track.x + 8.0 + F64(113 - 44) * scale, 1.5)
  expect drawn.width.is_near(F64(321 - 113) * scale, 1.5)
}

test "the slider can't be left in a blocked stretch, even one that runs to its end" {
  tab = open_tab("/")
  for obstacle in [step, beam] { add_obstacle(tab, obstacle) }
  expect tab.is_visible("First cuts that are blocked: 44 to 258, 358 to 622 mm")
  for slid in ["500", "600"] {
    tab.type(slider, slid)
    expect cuts(tab) == ["357", "216", "309"] and tab.value(slider) == "357"
  }

  tab.press_in(slider, "right")
  expect cuts(tab) == ["357", "216", "309"] and moved(tab) == "Moved 243 mm toward A to clear Step."
  tab.press_in(slider, "home")
  expect cuts(tab) == ["259", "216", "407"] and tab.value(slider) == "259"
  expect moved(tab) == "Moved 215 mm toward B to clear Beam."
}

test "an obstacle may block just the slider's last place, or just miss it" {
  tab = open_tab("/")
  add_obstacle(tab, step_at(633))
  expect tab.is_visible("First cuts that are blocked: 390 mm")
  tab.press_in(slider, "end")
  expect cuts(tab) == ["389", "338", "45"] and moved(tab) == "Moved 1 mm toward A to clear Step."

  other = open_tab("/", browser: "other")
  add_obstacle(other, step_at(634))
  expect not other.screen().contains("First cuts that are blocked")
  other.press_in(slider, "end")
  expect cuts(other) == ["390", "338", "44"] and moved(other) == ""
}
