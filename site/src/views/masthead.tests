import test_tabs { css, open_tab }
import ../helpers { add_obstacle, choose, cuts, duct, marked, measure, moved, saved_step, step_at }

with test_tabs

test "the list is copied with all that's needed to make the offset" {
  tab = open_tab("/")
  measure(tab, 300, 400, 1201)
  choose(tab, "30")
  tab.click("Down")
  tab.click("Copy the list")
  expect tab.copied() == """
    Left 300 mm, Down 400 mm, in 1201 mm of room
    For two 30° elbows (Socket 22 · center to mouth 28)
    1. A to the first elbow: 161 mm
    2. Between the elbows: 988 mm
    3. Second elbow to B: 162 mm
    Rotate the first elbow from the top, looking from A: 143.1° counterclockwise
    Tape mark: 40 mm around the pipe from its top, for an outside diameter of 32 mm
    """
  expect tab.is_visible("Copied, ready to paste in a message.")
}

// A sheet of A4 is 718 pixels wide, inside margins of 10 mm.
const paper_width = 718

test "the printout has the job, the cuts and the drawings, and none of the buttons" {
  tab = open_tab("/")
  measure(tab, 300, 400, 1201)
  choose(tab, "30")
  tab.click("Right")
  expect tab.texts(css("hgroup p"))
    == ["Join two pipes that don’t line up, with two elbows and three cuts."]
  controls = css("button, a, input[type=range], .inputs, .corner .hint")
  expect not tab.texts(controls).is_empty()

  tab.resize(paper_width, 1000)
  tab.set_printing(true)
  expect tab.texts(css("hgroup p")) == [
    "Right 300 mm, Up 400 mm, in 1201 mm of room",
    "For two 30° elbows (Socket 22 · center to mouth 28)",
  ]
  expect cuts(tab) == ["161", "988", "162"] and tab.texts(css(".turn")) == ["36.9° clockwise"]
  expect tab.texts(css(".tape .diameter")) == ["For an outside diameter of 32 mm"]
  expect tab.texts(css("h2")) == [
    "From the corner", "Cut list", "Rotate the first elbow", "From the top", "From the side",
    "The triangle across the run", "The triangle along the run", "How it adds up",
  ]
  expect tab.bounding_boxes(css(".drawing")).count(box => box.width > 300.0) == 5
  expect tab.texts(controls).is_empty()
}

test "the copied list and the printout give the bare pipe, if she has asked for any" {
  tab = open_tab("/")
  tab.type("Bare pipe", "10")
  heading: List<Text> = [
    "Left 200 mm, Up 150 mm, in 700 mm of room",
    "For two 45° elbows (Socket 22 · center to mouth 30)",
    "Bare pipe: at least 10 mm on each piece",
  ]
  tab.click("Copy the list")
  expect (tab.copied() else "").starts_with(heading.join("\n") + "\n1. ")
  tab.set_printing(true)
  expect tab.texts(css("hgroup p")) == heading
}

test "the copied list and the printout give each obstacle, and the clearance" {
  tab = open_tab("/")
  tab.type("Room along the run", "6000")
  add_obstacle(tab, step_at(1500))
  add_obstacle(tab, duct)
  tab.reload()
  expect cuts(tab) == ["1256", "338", "4478"]
  lines: List<Text> = [
    "Obstacles, in mm from A and its center line:",
    "Step: near 1500, top 100 up",
    "Duct: left face 200 left, right face 150 left, bottom 100 down, top 20 up",
    "Clearance: 10 mm",
  ]
  tab.click("Copy the list")
  expect (tab.copied() else "").lines()[7..].join("\n") == lines.join("\n")
  expect tab.texts(css(".printed-obstacles p")).is_empty()
  tab.set_printing(true)
  expect tab.texts(css(".printed-obstacles p")) == lines
  expect moved(tab) == "Moved 1611 mm toward A to clear Step."
}

test "the copied list and the printout mark her offcut, and no other piece" {
  tab = open_tab("/")
  tab.type("Room along the run", "6000")
  (typed, piece, first, last, numbers) = each(
    ("١٢٣٤", "First piece", "1234 mm (Offcut: no cut needed)", "4500 mm", "1"),
    ("2867", "Last piece", "2867 mm", "2867 mm (Offcut: no cut needed)", "3"),
    ("5691", "First piece", "2867 mm", "2867 mm", ""),
  )
  tab.type("Offcut", typed)
  tab.click(piece)
  tab.click("Copy the list")
  expect (tab.copied() else "").lines()[2..5] == [
    "1. A to the first elbow: {first}",
    "2. Between the elbows: 338 mm",
    "3. Second elbow to B: {last}",
  ]

  expect tab.is_visible(css(".offcut"))
  tab.set_printing(true)
  expect marked(tab).join("") == numbers and not tab.is_visible(css(".offcut"))
  expect tab.is_visible("Offcut: no cut needed") == (numbers != "")
}

// A sheet of Letter, which is shorter than A4, is 980 pixels tall inside those margins.
test "the cuts and the turn fit on the first sheet, with every line that can come before them" {
  set_time_limit(120s)
  tab = open_tab("/")
  tab.type("Bare pipe", "10")
  tab.type("Room along the run", "7000")
  if each(false, true) {
    // Her choice is blocked, the offset is moved and an obstacle is lost.
    choose(tab, "30")
    tab.store(:unsent, "pipe-corner.obstacles", `{"obstacles":[null,` + "{saved_step}]}")
    expect tab.count(css(".cut-list .alert")) == 2 and moved(tab) != ""
  }

  if each(false, true) {
    tab.type("Offcut", "100")
    expect marked(tab) == ["1"]
  }

  if each(false, true) { tab.click("العربية") }
  tab.resize(paper_width, 1000)
  tab.set_printing(true)
  top = tab.bounding_box(css(".page")).y
  for panel in tab.bounding_boxes(css(".cut-list, .rotation")) {
    expect panel.y + panel.height - top <= 980.0
  }
}

test "the longest numbers are printed whole, in either language" {
  tab = open_tab("/")
  measure(tab, 100_000, 99_999, 100_000)
  tab.resize(paper_width, 1000)
  for other_language in ["العربية", "English"] {
    tab.click(other_language)
    tab.set_printing(true)
    expect cuts(tab) == ["49983", "141387", "49983"]
    expect not tab.overflows_horizontally(css("html"))
    panels = tab.bounding_boxes(css(".panel"))
    for i, panel in panels { expect not panels[..i].any(other => other.overlaps(panel)) }

    // Paper can't be scrolled, so each figure has to be inside its own panel.
    for (panel, figures) in [(".cut-list", ".length"), (".rotation", "b"), (".sums", "td")] {
      frame = tab.bounding_box(css(panel))
      for box in tab.bounding_boxes(css("{panel} {figures}")) {
        expect frame.x <= box.x and box.x + box.width <= frame.x + frame.width
      }
    }

    tab.set_printing(false)
  }
}

test "there's nothing to copy or print without a route" {
  tab = open_tab("/")
  expect not tab.is_disabled("Print")
  tab.type("Room along the run", "5")
  expect tab.is_disabled("Copy the list") and tab.is_disabled("Print")
}

test "the same job can be carried on in Arabic" {
  tab = open_tab("/")
  measure(tab, 300, 400, 1000)
  tab.click("العربية")
  expect tab.attribute(css("html"), "dir") == "rtl"
  tab.type("المسافة المتاحة طوليًا", "١٢٠١")
  expect cuts(tab) == ["342", "691", "343"]
  expect tab.texts(css(".turn")) == ["36.9° عكس عقارب الساعة"]
  tab.click("English")
  expect tab.is_visible("Cut list") and cuts(tab) == ["342", "691", "343"]
}
