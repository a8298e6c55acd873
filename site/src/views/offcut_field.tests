import test_tabs { BrowserTab, css, open_tab }
import ../helpers {
  add_obstacle, choose, chosen, cuts, duct, marked, moved, problems, riser, slider,
}

with test_tabs

fn piece(tab: BrowserTab) -> List<Text> { tab.texts(css(".offcut [aria-pressed=true]")) }

test "an offcut is the first piece or the last, and the other takes up the difference" {
  tab = open_tab("/")
  expect tab.value("Offcut") == "" and piece(tab) == ["First piece"]
  expect marked(tab).is_empty() and problems(tab, inside: ".offcut").is_empty()

  tab.type("Offcut", "300")
  expect cuts(tab) == ["300", "338", "134"] and marked(tab) == ["1"] and tab.value(slider) == "300"
  expect tab.texts(css(".offcut-mark")) == ["Offcut: no cut needed"]
    and problems(tab, inside: ".offcut").is_empty()
  expect tab.texts(css(".total")) == ["772 mm of pipe in all, before saw cuts"]
  expect tab.texts(css(".turn")) == ["53.1° counterclockwise"]

  tab.click("Last piece")
  expect cuts(tab) == ["134", "338", "300"] and marked(tab) == ["3"] and tab.value(slider) == "134"
}

test "the offcut stays through new measurements, another elbow and a reload" {
  tab = open_tab("/")
  tab.click("Last piece")
  tab.type("Offcut", "150")
  expect cuts(tab) == ["284", "338", "150"]
  tab.type("Room along the run", "")
  tab.type("Room along the run", "900")
  expect cuts(tab) == ["484", "338", "150"]
  choose(tab, "90")
  expect cuts(tab) == ["716", "216", "150"]
  tab.reload()
  expect tab.value("Offcut") == "150" and piece(tab) == ["Last piece"]
  expect cuts(tab) == ["716", "216", "150"] and marked(tab) == ["3"]
}

test "an offcut is read in Arabic digits, and the drawings follow it" {
  tab = open_tab("/")
  tab.type("Room along the run", "6000")
  tab.type("Offcut", "١٢٣٤")
  expect cuts(tab) == ["1234", "338", "4500"] and marked(tab) == ["1"]
  expect tab.texts(css(".top .tag")).has("1242 to center")
}

test "when she empties the field, the offset goes back to where it was" {
  tab = open_tab("/")
  tab.type("Offcut", "300")
  tab.type("Offcut", "")
  expect cuts(tab) == ["217", "338", "217"] and tab.is_disabled("Center it")

  tab.type(slider, "100")
  tab.type("Offcut", "300")
  expect cuts(tab) == ["300", "338", "134"]
  tab.type("Offcut", each("", "  "))
  expect cuts(tab) == ["100", "338", "334"]
    and marked(tab).is_empty()
    and problems(tab, inside: ".offcut").is_empty()
}

test "moving the slider empties the field, and goes on from the offcut's place" {
  tab = open_tab("/")
  tab.type("Offcut", "300")
  tab.press_in(slider, "right")
  expect cuts(tab) == ["301", "338", "133"] and tab.value("Offcut") == "" and marked(tab).is_empty()

  tab.click("Last piece")
  tab.type("Offcut", "300")
  tab.type(slider, "100")
  expect cuts(tab) == ["100", "338", "334"] and tab.value("Offcut") == "" and marked(tab).is_empty()
  expect piece(tab) == ["Last piece"]
}

test "Center it empties the field, whatever is in it" {
  tab = open_tab("/")
  tab.type("Offcut", each("300", "abc", "5"))
  tab.click("Center it")
  expect cuts(tab) == ["217", "338", "217"] and tab.value("Offcut") == ""
  expect marked(tab).is_empty() and problems(tab, inside: ".offcut").is_empty()
}

test "an offcut that can't be read is pointed out, and the cuts are as if it were blank" {
  tab = open_tab("/")
  tab.type("Offcut", "300")
  for typed in ["12.5", "abc", "100001"] {
    tab.type("Offcut", typed)
    expect problems(tab, inside: ".offcut") == ["Enter whole millimeters, from 0 to 100000."]
    expect cuts(tab) == ["217", "338", "217"] and marked(tab).is_empty()
  }
}

test "an offcut that would leave a socket unfilled says so, and waits until the job allows it" {
  tab = open_tab("/")
  tab.type(slider, "100")
  for (typed, why) in [
    ("0", "Offcut not used: this piece has to be at least 44 mm."),
    ("43", "Offcut not used: this piece has to be at least 44 mm."),
    ("391", "Offcut not used: this piece can be at most 390 mm."),
  ] {
    tab.type("Offcut", typed)
    expect problems(tab, inside: ".offcut") == [why]
      and cuts(tab) == ["100", "338", "334"]
      and marked(tab).is_empty()
  }

  // The 90° elbow would take it, but the middle piece isn't to change.
  expect chosen(tab) == ["45° elbow"]
  tab.type("Room along the run", "701")
  expect cuts(tab) == ["391", "338", "44"]
    and marked(tab) == ["1"]
    and problems(tab, inside: ".offcut").is_empty()
  tab.type("Bare pipe", "10")
  expect problems(tab, inside: ".offcut") == ["Offcut not used: this piece can be at most 381 mm."]
  expect cuts(tab) == ["100", "338", "335"] and marked(tab).is_empty()
}

test "an offcut that would put the pipe through an obstacle names it, and isn't used" {
  tab = open_tab("/")
  tab.type("Offcut", "320")
  for obstacle in [duct, riser] { add_obstacle(tab, obstacle) }
  expect problems(tab, inside: ".offcut") == ["Offcut not used: the pipe would hit Riser."]
    and marked(tab).is_empty()
  expect cuts(tab) == ["113", "338", "321"]
  expect moved(tab) == "Moved 104 mm toward A to clear Riser."

  tab.type("Offcut", "321")
  expect cuts(tab) == ["321", "338", "113"] and marked(tab) == ["1"]
  expect moved(tab) == "" and problems(tab, inside: ".offcut").is_empty()
}

test "on a phone, the field, the choice and the mark all show, in either language" {
  set_time_limit(120s)
  tab = open_tab("/")
  tab.type("Room along the run", "100000")
  tab.type("Offcut", "88888")
  if each(false, true) { tab.click("العربية") }
  for width in [340, 390] {
    tab.resize(width, 800)
    for part in ["html", ".cut-list", ".offcut input", ".offcut .segmented", ".offcut-mark"] {
      expect not tab.overflows_horizontally(css(part))
    }

    frame = tab.bounding_box(css(".cut-list"))
    boxes = tab.bounding_boxes(css(".offcut .input, .offcut button, .offcut-mark"))
    expect boxes.size == 4
    for i, box in boxes {
      expect frame.x <= box.x and box.x + box.width <= frame.x + frame.width
      expect not boxes[..i].any(other => other.overlaps(box))
    }
  }
}

test "the slider stays under her finger as it takes the mark away" {
  tab = open_tab("/")
  tab.resize(390, 800)
  tab.type("Offcut", "300")
  marked_depth = slider_depth(tab)
  tab.type(slider, "301")
  expect slider_depth(tab).is_near(marked_depth, 0.5)
}

fn slider_depth(tab: BrowserTab) -> F64 {
  tab.bounding_box(slider).y - tab.bounding_box(css(".cut-list")).y
}
