import test_tabs { css, open_tab }
import ../helpers {
  add_obstacle, beam, click_beside_dialog, cuts, draft_obstacle, duct, fill_obstacle,
  listed_obstacles, problems, remove_obstacle, riser, step,
}

with test_tabs

test "obstacles are listed with their faces, in the order they were added, and are saved" {
  tab = open_tab("/")
  for obstacle in [step, riser, duct, beam] { add_obstacle(tab, obstacle) }
  tab.reload()
  expect tab.texts(css(".obstacles :is(strong, small)")) == [
    "Step",
    "near 400, top 100 up",
    "Riser",
    "near 330, far 370, left face 120 left, right face 80 left",
    "Duct",
    "left face 200 left, right face 150 left, bottom 100 down, top 20 up",
    "Beam",
    "near 50, far 250, bottom 50 up",
  ]
  expect tab.stored_keys(:local).is_empty()
}

test "an impossible obstacle isn't saved, and the form says why" {
  tab = open_tab("/")
  add_obstacle(tab, step)
  tab.click("Add an obstacle")
  expect problems(tab, inside: "dialog").is_empty()
  fill_obstacle(tab, " ", [("Near face", "-5")])
  expect problems(tab, inside: "dialog")
    == ["Give it a name.", "Enter whole millimeters, from 0 to 100000."]
  fill_obstacle(tab, "Step", [("Near face", "300")])
  expect problems(tab, inside: "dialog") == ["You already have an obstacle with this name."]
    and tab.is_focused("Name")
  fill_obstacle(tab, "Post", [("Far face", "200")])
  expect problems(tab, inside: "dialog") == ["The far face can’t be nearer than the near face."]
  fill_obstacle(tab, "Post", [("Near face", ""), ("Far face", "")])
  expect problems(tab, inside: "dialog") == ["Give at least one face."]
  fill_obstacle(tab, "Post", [("Left face", "80 Left"), ("Right face", "120 Left")])
  expect problems(tab, inside: "dialog")
    == ["The right face can’t be to the left of the left face."]
  fill_obstacle(tab, "Post", [("Left face", ""), ("Bottom face", "1 Up"), ("Top face", "5 Down")])
  expect problems(tab, inside: "dialog") == ["The top face can’t be below the bottom face."]
  tab.click("Cancel")
  expect listed_obstacles(tab) == ["Step"]

  tab.click("Add an obstacle")
  fill_obstacle(tab, "Sheet", [("Near face", "300"), ("Far face", "300")])
  expect listed_obstacles(tab) == ["Step", "Sheet"] and tab.count(css("dialog")) == 0
}

test "an edit starts from the obstacle's faces, and keeps its place in the list" {
  tab = open_tab("/")
  for obstacle in [riser, duct] { add_obstacle(tab, obstacle) }
  tab.click("Edit Riser")
  expect ["Name", "Near face", "Right face", "Top face"].map(field => tab.value(field))
    == ["Riser", "330", "80", ""]
  expect tab.texts(css("dialog [aria-pressed=true]")) == ["Left", "Left", "Down", "Up"]
  fill_obstacle(tab, "Post", [("Left face", "60 Right"), ("Right face", "90 Right")])
  expect listed_obstacles(tab) == ["Post", "Duct"] and cuts(tab) == ["217", "338", "217"]
  expect tab.is_visible("near 330, far 370, left face 60 right, right face 90 right")
}

test "a face on A's center line has no side, and its edit shows the usual one" {
  tab = open_tab("/")
  tab.click("Add an obstacle")
  faces = [("Near face", "400"), ("Left face", "0 Right"), ("Top face", "0 Down")]
  fill_obstacle(tab, "Shelf", faces)
  expect tab.texts(css(".obstacles small")) == ["near 400, left face 0, top 0"]
  expect cuts(tab) == ["217", "338", "217"]
  expect tab.is_visible("First cuts that are blocked: 334 to 390 mm")
  tab.click("Edit Shelf")
  expect tab.texts(css("dialog [aria-pressed=true]")) == ["Left", "Right", "Down", "Up"]
}

test "a click beside the dialog keeps what she has typed, and Escape throws it away" {
  tab = open_tab("/")
  draft_obstacle(tab, step)
  click_beside_dialog(tab)
  expect tab.count(css("dialog")) == 1
  expect ["Name", "Near face", "Top face"].map(field => tab.value(field)) == ["Step", "400", "100"]

  tab.press("escape")
  expect tab.count(css("dialog")) == 0 and listed_obstacles(tab).is_empty()
  expect cuts(tab) == ["217", "338", "217"]
  tab.click("Add an obstacle")
  expect tab.texts(css("dialog label")).map(field => tab.value(field)) == List.filled(7, "")
}

test "Undo takes back a removal, an edit and an addition in turn" {
  tab = open_tab("/")
  expect not tab.is_visible("Undo")
  for obstacle in [step, duct] { add_obstacle(tab, obstacle) }
  tab.click("Edit Step")
  fill_obstacle(tab, "Step", [("Near face", "380")])
  remove_obstacle(tab, "Step")
  expect listed_obstacles(tab) == ["Duct"] and cuts(tab) == ["217", "338", "217"]

  // This changes nothing, so it isn't a step.
  tab.click("Edit Duct")
  tab.click("Save")

  tab.click("Undo")
  expect listed_obstacles(tab) == ["Step", "Duct"] and cuts(tab) == ["136", "338", "298"]
  tab.click("Undo")
  expect cuts(tab) == ["156", "338", "278"]
  tab.click("Undo")
  expect listed_obstacles(tab) == ["Step"]
  tab.press_in("Undo", "enter")
  expect listed_obstacles(tab).is_empty() and not tab.is_visible("Undo")
  expect tab.count(css(":focus")) == 1
}

test "no way out of the dialog leaves nothing with the focus" {
  tab = open_tab("/")
  add_obstacle(tab, step)
  tab.press_in("Edit Step", "enter")
  tab.type("Name", "Ledge")
  tab.press_in(each("Save", "Cancel", "Remove"), "enter")
  expect tab.count(css(":focus")) == 1 and tab.count(css("dialog")) == 0
}

test "two tabs keep each other's obstacles, and neither can undo the other's" {
  (one, other) = (open_tab("/"), open_tab("/"))
  add_obstacle(one, step)
  one.click("Add an obstacle")
  add_obstacle(other, beam)
  fill_obstacle(one, "Beam", [("Near face", "900")])
  expect problems(one, inside: "dialog") == ["You already have an obstacle with this name."]
  fill_obstacle(one, "Wall", [])
  expect listed_obstacles(other) == ["Step", "Beam", "Wall"] and not other.is_visible("Undo")
  one.click("Undo")
  expect listed_obstacles(other) == ["Step", "Beam"] and not one.is_visible("Undo")
}

test "the page still keeps clear of obstacles when the browser can't save them" {
  tab = open_tab("/")
  add_obstacle(tab, duct)
  tab.set_storage_full(true)
  for obstacle in [step, beam] { add_obstacle(tab, obstacle) }
  expect listed_obstacles(tab) == ["Duct", "Step", "Beam"] and cuts(tab) == ["333", "216", "333"]
  tab.click("Undo")
  expect listed_obstacles(tab) == ["Duct", "Step"]
}
