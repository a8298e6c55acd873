// The owner's cases for obstacles, as they're seen on the page.
import test_tabs { BrowserTab, css, open_tab }
import ../helpers {
  add_elbow, add_obstacle, beam, choose, chosen, cuts, duct, measure, moved, remove_obstacle, riser,
  slider, step, verdict_on,
}

with test_tabs

const diameter = "Pipe’s outside diameter"

fn open_with_obstacles(obstacles: [Obstacle]) -> BrowserTab {
  tab = open_tab("/")
  for obstacle in obstacles { add_obstacle(tab, obstacle) }
  tab
}

test "the offset is moved until it just touches the grown box" {
  tab = open_with_obstacles([step])
  expect cuts(tab) == ["156", "338", "278"] and moved(tab) == "Moved 61 mm toward A to clear Step."
  expect verdict_on(tab, "45") == ["Fits: needs 354 of the 700 mm."]
  expect verdict_on(tab, "30") == ["Blocked by Step."]
  expect verdict_on(tab, "22.5") == ["Too long: needs 702 mm of room, 2 more than you have."]
  tab.type(diameter, "25")
  expect cuts(tab) == ["164", "338", "270"]
  tab.type(slider, "100")
  expect cuts(tab) == ["100", "338", "334"] and not tab.screen().contains("Moved")
}

test "with an obstacle, there's no route until the diameter and the clearance can be read" {
  tab = open_with_obstacles([step])
  (field, bad, good) = each((diameter, "", "32"), (diameter, "0", "32"), ("Clearance", "", "10"))
  tab.type(field, bad)
  expect cuts(tab).is_empty() and tab.is_visible("Finish the measurements to see the route.")
  expect tab.attribute(field, "aria-invalid") == "true" and tab.count(css(".verdict")) == 0
  tab.type(field, good)
  expect cuts(tab) == ["156", "338", "278"]
}

test "her choice gives way while two obstacles block it between them" {
  tab = open_tab("/")
  choose(tab, "45")
  for obstacle in [step, beam] { add_obstacle(tab, obstacle) }
  expect verdict_on(tab, "45") == ["Blocked by Step, Beam."]
  expect verdict_on(tab, "30") == ["Blocked by Step."]
  expect chosen(tab) == ["90° elbow"] and cuts(tab) == ["333", "216", "333"]
  expect tab.texts(css(".cut-list .alert"))
    == ["The 45° elbow that you chose doesn’t work here, so this list is for another."]

  remove_obstacle(tab, "Step")
  expect cuts(tab) == ["228", "338", "206"] and moved(tab) == "Moved 11 mm toward B to clear Beam."
  tab.click("Undo")
  expect verdict_on(tab, "45") == ["Blocked by Step, Beam."]
}

test "an elbow is offered down to its last clear places" {
  tab = open_with_obstacles([riser])
  tab.type("Bare pipe", "69")
  expect chosen(tab) == ["45° elbow"] and cuts(tab) == ["113", "338", "321"]
  tab.type("Bare pipe", "70")
  expect verdict_on(tab, "45") == ["Blocked by Riser."] and cuts(tab) == ["287", "216", "379"]
  tab.type("Bare pipe", "0")
  tab.click("Right")
  expect cuts(tab) == ["217", "338", "217"] and moved(tab) == ""
}

test "a pipe that overlaps an obstacle from the top and from the side may still pass it" {
  tab = open_with_obstacles([duct])
  expect cuts(tab) == ["217", "338", "217"]
  tab.type("Clearance", "36")
  expect cuts(tab) == ["217", "338", "217"]
  tab.type("Clearance", "37")
  for angle in ["30", "45", "90"] { expect verdict_on(tab, angle) == ["Blocked by Duct."] }
  expect cuts(tab).is_empty() and tab.has_text(css(".notice"), "obstacles")

  // Now none fits, so the obstacles aren't to blame.
  tab.type("Room along the run", "121")
  expect cuts(tab).is_empty() and not tab.has_text(css(".notice"), "obstacles")
}

test "for pipes in line, the notice names what the straight pipe hits" {
  tab = open_with_obstacles([step, beam])
  measure(tab, 0, 0, 700)
  expect tab.texts(css(".notice .alert")) == ["The straight pipe hits Step."]
  expect not tab.has_text(css(".notice"), "Beam")
  tab.type("Clearance", "35")
  expect tab.texts(css(".notice .alert")) == ["The straight pipe hits Step, Beam."]

  // The pipe now ends just where the grown Step begins.
  tab.type("Clearance", "10")
  tab.type("Room along the run", "374")
  expect tab.count(css(".notice .alert")) == 0
}

test "a new elbow that's blocked isn't chosen" {
  tab = open_with_obstacles([step])
  choose(tab, "90")
  add_elbow(tab, "29", "22", "28")
  expect verdict_on(tab, "29") == ["Blocked by Step."]
  expect chosen(tab) == ["90° elbow"] and tab.count(css(".alert")) == 0
}
