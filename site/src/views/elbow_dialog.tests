import test_tabs { BrowserTab, css, in_row, open_tab, role }
import ../helpers {
  Reading, add_elbow, choose, chosen, click_beside_dialog, cuts, expect_to_arrive, fill_elbow,
  problems,
}

with test_tabs

// An elbow that's added while the job is unfinished isn't chosen.
fn add_without_choosing(tab: BrowserTab, angle: Str, socket: Str, center_to_mouth: Str) {
  tab.type("Room along the run", "")
  add_elbow(tab, angle, socket, center_to_mouth)
  tab.type("Room along the run", "700")
}

fn angles(tab: BrowserTab) -> Text {
  tab.texts(css(".choice strong")).join(" ").replace("° elbow", "")
}

fn remove(tab: BrowserTab, angle: Str) {
  tab.click("Edit the {angle}° elbow")
  tab.click("Remove")
}

test "a new elbow joins the list, and can be planned with" {
  tab = open_tab("/")
  add_elbow(tab, "60", "20", "33")
  tab.reload()
  expect angles(tab) == "11.25 22.5 30 45 60 90"

  // The advance is 144, the travel is 289 and each allowance is 13.
  choose(tab, "60")
  expect cuts(tab) == ["265", "263", "265"]
}

test "a new elbow becomes her choice if it works, and otherwise her choice stays" {
  tab = open_tab("/")
  if each(false, true) { choose(tab, "30") }
  add_elbow(tab, "45", "25", "40")
  expect cuts(tab) == ["210", "324", "210"]
  add_elbow(tab, "15", "22", "26")
  expect cuts(tab) == ["210", "324", "210"] and tab.count(css(".alert")) == 0

  // Now there's room for both.
  tab.type("Room along the run", "2000")
  tab.reload()
  expect cuts(tab) == ["860", "324", "860"]
}

test "a new elbow that would leave too little bare pipe isn't chosen" {
  tab = open_tab("/")
  choose(tab, "90")
  tab.type("Bare pipe", "150")
  tab.click("Add an elbow")

  // The travel is 289, so the mouths would be 149 apart.
  fill_elbow(tab, "60", "20", "70")
  expect chosen(tab) == ["90° elbow"] and tab.count(css(".alert")) == 0
}

test "an elbow stays chosen when it's measured again" {
  tab = open_tab("/")
  choose(tab, "30")
  tab.click("Edit the 30° elbow")
  expect ["Angle", "Socket depth", "Center to mouth"].map(field => tab.value(field))
    == ["30", "22", "28"]
  fill_elbow(tab, "30", "18", "28")
  expect angles(tab) == "11.25 22.5 30 45 90" and chosen(tab) == ["30° elbow"]
  expect cuts(tab) == ["123", "480", "124"]
}

test "the Arabic keyboard's comma and Persian digits are understood" {
  tab = open_tab("/")
  add_elbow(tab, "٦٧،٥", "۲۲", "34")
  expect tab.texts(css(".chosen :is(strong, small)"))
    == ["67.5° elbow", "Socket 22 · center to mouth 34"]
  tab.type("Sideways offset", "۲۰۰")
  expect tab.texts(css(".across .tag"))[3] == "sideways 200"
  tab.type("Sideways offset", "١،٢٠٠")
  expect tab.attribute("Sideways offset", "aria-invalid") == "true" and cuts(tab).is_empty()
}

test "an impossible elbow isn't saved, and the form says why" {
  tab = open_tab("/")
  tab.click("Add an elbow")
  expect tab.count(css(".problem")) == 0
  fill_elbow(tab, "135", "0", "")
  expect problems(tab) == [
    "Enter an angle from 1 to 90, with up to two decimals.",
    "Enter whole millimeters, from 1 to 100000.",
    "Enter whole millimeters, from 1 to 100000.",
  ]
  fill_elbow(tab, "45", "30", "22")
  expect problems(tab) == ["This can’t be less than the socket’s depth."]
  fill_elbow(tab, "45", "22", "30")
  expect tab.is_visible("You already have this elbow.")
  tab.click("Cancel")
  expect angles(tab) == "11.25 22.5 30 45 90"
}

test "an edit that's abandoned is forgotten" {
  tab = open_tab("/")
  tab.click("Edit the 45° elbow")
  tab.type("Socket depth", "10")
  tab.press("escape")
  expect cuts(tab) == ["217", "338", "217"]
  tab.click("Edit the 45° elbow")
  expect tab.value("Socket depth") == "22"
  tab.click("Save")
  expect tab.count(css("dialog")) == 0 and angles(tab) == "11.25 22.5 30 45 90"
}

test "undoing a removal brings back the elbow and the choice" {
  tab = open_tab("/")
  choose(tab, "30")
  remove(tab, "30")
  expect angles(tab) == "11.25 22.5 45 90" and chosen(tab) == ["45° elbow"]
  expect tab.count(css(".cut-list .alert")) == 0
  tab.click("Undo")
  expect angles(tab) == "11.25 22.5 30 45 90" and chosen(tab) == ["30° elbow"]
}

test "undoing a removal doesn't overrule a choice that was made since" {
  tab = open_tab("/")
  choose(tab, "30")
  remove(tab, "30")
  choose(tab, "90")
  tab.click("Undo")
  expect angles(tab) == "11.25 22.5 30 45 90" and chosen(tab) == ["90° elbow"]
}

test "editing or removing another elbow leaves the choice alone" {
  tab = open_tab("/")
  remove(tab, "90")
  tab.click("Undo")
  expect chosen(tab) == ["45° elbow"]

  choose(tab, "30")
  tab.click("Edit the 90° elbow")
  fill_elbow(tab, "60", "20", "33")
  expect chosen(tab) == ["30° elbow"]
  remove(tab, "60")
  expect angles(tab) == "11.25 22.5 30 45" and chosen(tab) == ["30° elbow"]
}

test "two elbows with one angle are told apart" {
  tab = open_tab("/")
  add_without_choosing(tab, "45", "25", "40")
  tab.click(css(".choice small", text: "Socket 25 · center to mouth 40"))
  expect tab.texts(css(".chosen small")) == ["Socket 25 · center to mouth 40"]
  expect cuts(tab) == ["210", "324", "210"]

  // It needs 374 of room, and the other needs 354.
  tab.type("Room along the run", "360")
  expect tab.texts(css(".chosen small")) == ["Socket 22 · center to mouth 30"]
  expect cuts(tab) == ["47", "338", "47"] and tab.count(css(".cut-list .alert")) == 1
}

test "with no elbows, the page asks for one" {
  tab = open_tab("/")
  for angle in ["11.25", "22.5", "30", "45", "90"] { remove(tab, angle) }
  expect tab.texts(css(".notice")) == ["You have no elbows. Add one to plan a route."]
}

test "two tabs that edit the stock at once keep each other's changes" {
  (one, other) = (open_tab("/"), open_tab("/"))
  one.click("Edit the 30° elbow")
  add_elbow(other, "60", "20", "33")
  remove(other, "90")
  fill_elbow(one, "15", "22", "28")
  expect angles(one) == "11.25 15 22.5 45 60" and angles(other) == angles(one)
  expect chosen(one) == ["60° elbow"] and chosen(other) == chosen(one)
}

test "of two elbows with one angle, the same is used after an undo or an edit that changes nothing" {
  tab = open_tab("/")
  add_without_choosing(tab, "45", "25", "40")
  edit_usual = in_row("Socket 22 · center to mouth 30", "Edit the 45° elbow")
  for buttons in [["Remove", "Undo"].list(), ["Save"].list()] {
    tab.click(edit_usual)
    for button in buttons { tab.click(button) }
    expect cuts(tab) == ["217", "338", "217"]
  }
}

// On a phone, that's how the keyboard is put away.
test "a tap beside the dialog doesn't throw away what she has typed" {
  tab = open_tab("/")
  tab.click(each("Add an elbow", "Edit the 30° elbow"))
  tab.type("Angle", "60")
  tab.type("Socket depth", "20")
  click_beside_dialog(tab)
  expect tab.is_visible(role(:dialog))
  expect tab.value("Angle") == "60" and tab.value("Socket depth") == "20"
}

test "when she adds her own 45° elbow, the cut list says which of the two it's for" {
  tab = open_tab("/")
  add_elbow(tab, "45", "25", "40")
  expect cuts(tab) == ["210", "324", "210"]
  expect tab.has_text(css(".cut-list"), "Socket 25 · center to mouth 40")
  tab.click(css(".choice small", text: "Socket 22 · center to mouth 30"))
  expect cuts(tab) == ["217", "338", "217"]
  expect tab.has_text(css(".cut-list"), "Socket 22 · center to mouth 30")
}

// One is listed after the example and one before it. Only the example fits in the last room.
test "with two elbows of one angle, the cut list alone is enough to arrive at B" {
  tab = open_tab("/")
  (socket, center_to_mouth) = each((25, 40), (18, 33))
  add_without_choosing(tab, "45", "{socket}", "{center_to_mouth}")
  follow_cut_list(tab, 700)
  tab.click(css(".choice small", text: "Socket {socket} · center to mouth {center_to_mouth}"))
  follow_cut_list(tab, 700)
  tab.type("Room along the run", "355")
  follow_cut_list(tab, 355)
}

fn follow_cut_list(tab: BrowserTab, room: Int) {
  elbows = tab.texts(css(".cut-list header > :not(h2)")).join(" ")
  turn = tab.texts(css(".turn")).join("")
  expect_to_arrive(Reading { elbows, cuts: cuts(tab), turn }, room, -200, 150)
}

test "an elbow that another tab has measured again doesn't get its old sizes back by Undo" {
  (one, other) = (open_tab("/"), open_tab("/"))
  one.click("Edit the 45° elbow")
  other.click("Edit the 45° elbow")
  fill_elbow(other, "45", "25", "40")
  one.click("Remove")
  if one.is_visible("Undo") { one.click("Undo") }
  expect cuts(one) == ["210", "324", "210"] and angles(one) == "11.25 22.5 30 45 90"
}

test "Undo is offered just when something was removed, and puts back just that" {
  (one, other) = (open_tab("/"), open_tab("/"))
  choose(one, "30")
  one.click("Edit the 30° elbow")
  other.click("Edit the {each("30", "90")}° elbow")
  other.type("Socket depth", "18")
  other.click(each("Save", "Remove", "Cancel"))

  before = one.texts(css(".choice"))
  one.click("Remove")
  expect one.is_visible("Undo") == (one.texts(css(".choice")) != before)
  if one.is_visible("Undo") { one.click("Undo") }
  expect one.texts(css(".choice")) == before
}
