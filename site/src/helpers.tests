import json
import math
import test_tabs { BrowserTab, css, open_blank_tab }
import ./length { Position }
import ./obstacle { Faces, Obstacle }
import ./offset { Offset }

pub const slider = "Slide the offset along the run"

pub fn measure(tab: BrowserTab, sideways: Int, vertical: Int, room: Int) {
  tab.type("Sideways offset", "{sideways}")
  tab.type("Vertical offset", "{vertical}")
  tab.type("Room along the run", "{room}")
}

pub fn choose(tab: BrowserTab, angle: Str) {
  tab.click(css(".choice strong", text: "{angle}° elbow"))
}

// Types in the open dialog, and presses Save.
pub fn fill_elbow(tab: BrowserTab, angle: Str, socket: Str, center_to_mouth: Str) {
  tab.type("Angle", angle)
  tab.type("Socket depth", socket)
  tab.type("Center to mouth", center_to_mouth)
  tab.click("Save")
}

pub fn add_elbow(tab: BrowserTab, angle: Str, socket: Str, center_to_mouth: Str) {
  tab.click("Add an elbow")
  fill_elbow(tab, angle, socket, center_to_mouth)
}

pub fn chosen(tab: BrowserTab) -> List<Text> { tab.texts(css(".choice[aria-pressed=true] strong")) }

pub fn cuts(tab: BrowserTab) -> List<Text> { tab.texts(css(".cut-list .length b")) }

// The numbers of the pieces that are marked as her offcut.
pub fn marked(tab: BrowserTab) -> List<Text> {
  tab.texts(css(".cut-list li:has(.offcut-mark) .piece-number"))
}

// What's wrong with what she has entered, as it's said under a field or in a dialog.
pub fn problems(tab: BrowserTab, inside: Str = "body") -> List<Text> {
  tab.texts(css("{inside} :is(.problem, dialog .alert)"))
}

// Reads back the corners of a polyline or a polygon.
pub fn points_of(tab: BrowserTab, selector: Str) -> List<(F64, F64)> {
  points = tab.attribute(css(selector), "points") else panic("the shape has no points")
  points.split(' ').list().map(pair => {
    numbers = pair.split(',').list().filter_map(number => number.to_float())
    (numbers[0], numbers[1])
  })
}

// What the plumber reads, word for word. `elbows` gives their angle, socket and center to mouth,
// and `turn` is like "53.1° clockwise".
pub data Reading { elbows: Text, cuts: List<Text>, turn: Text }

// Puts the pipe together from those words alone, and uses none of the page's code.
pub fn expect_to_arrive(reading: Reading, along: Int, rightward: Int, upward: Int) {
  [bend, socket, center_to_mouth] = numbers_in(reading.elbows) else panic("that's no elbow")
  [first, middle, last] =
    reading.cuts.flat_map(cut => numbers_in(cut)) else panic("a cut is missing")
  allowance = center_to_mouth - socket
  diagonal = allowance + middle + allowance
  run = first + allowance + diagonal * bend.to_radians().cos() + allowance + last
  expect run.is_near(F64(along), 1.0)

  // The travel is rounded by up to half a millimeter, and the turn by a twentieth of a degree.
  across = diagonal * bend.to_radians().sin()
  turn = clockwise_degrees(reading.turn).to_radians()
  expect across.is_near(F64(rightward).hypot(F64(upward)), 0.501)
  miss = (across * turn.sin() - F64(rightward)).hypot(across * turn.cos() - F64(upward))
  expect miss <= 0.501 + across * 0.05.to_radians()
}

// Runs a tape around the pipe by the length in `mark`, the way that `turn` says, and sees how far
// it ends from the point that faces B.
pub fn expect_mark_to_face(mark: Str, turn: Str, diameter: Int, rightward: Int, upward: Int) {
  length = numbers_in(mark).first() else panic("the mark has no length")
  expect (2.0 * length).round() == 2.0 * length
  radius = F64(diameter) / 2.0
  expect 0.0 <= length <= math.pi * radius + 0.25

  around = if turn.ends_with("counterclockwise") { -length / radius } else { length / radius }
  to_b = F64(rightward).hypot(F64(upward))
  chord = (around.sin() - F64(rightward) / to_b).hypot(around.cos() - F64(upward) / to_b)
  expect 2.0 * (chord / 2.0).asin() * radius <= 0.25 + 1e-9
}

// From the top, and as it's seen from A, clockwise is toward her right.
fn clockwise_degrees(turn: Str) -> F64 {
  [degrees] = numbers_in(turn) else panic("the turn has no degrees")
  match turn.cut(' ').1 else "" {
    "clockwise" => degrees
    "counterclockwise" => -degrees
    "straight up" if degrees == 0.0 => 0.0
    "straight down" if degrees == 180.0 => 180.0
    else => panic("nobody could follow that turn")
  }
}

fn numbers_in(text: Str) -> List<F64> {
  text.replace("°", "").replace(")", "").split(' ').list().filter_map(word => word.to_float())
}

// B is to the left, or below, where a distance is negative.
pub fn offset_to(rightward: Position, upward: Position) -> Offset {
  Offset {
    sideways: rightward.abs(),
    vertical: upward.abs(),
    is_left: rightward < 0,
    is_down: upward < 0,
  }
}

// The ways in which a saved elbow can be wrong.
pub table Damage | entry: Str {
  flat           | `{"angle":0,"socket":20,"center_to_mouth":33}`
  too_sharp      | `{"angle":135,"socket":20,"center_to_mouth":33}`
  no_socket      | `{"angle":60,"socket":0,"center_to_mouth":33}`
  mouth_inside   | `{"angle":60,"socket":20,"center_to_mouth":19}`
  field_missing  | `{"angle":60,"socket":20}`
  no_record      | `null`
}

// The obstacles in the owner's cases.
pub const step = Obstacle {
  name: "Step",
  along: Faces { low: 400 },
  rightward: Faces {},
  upward: Faces { high: 100 },
}

pub fn step_at(near: Position) -> Obstacle { Obstacle { ..step, along: Faces { low: near } } }

pub const beam = Obstacle {
  name: "Beam",
  along: Faces { low: 50, high: 250 },
  rightward: Faces {},
  upward: Faces { low: 50 },
}

pub const riser = Obstacle {
  name: "Riser",
  along: Faces { low: 330, high: 370 },
  rightward: Faces { low: -120, high: -80 },
  upward: Faces {},
}

pub const duct = Obstacle {
  name: "Duct",
  along: Faces {},
  rightward: Faces { low: -200, high: -150 },
  upward: Faces { low: -100, high: 20 },
}

// Step, as the page saves it. The layout is spelled out, so that a change to it is noticed.
pub const saved_step = json.fill(
  `{"name":?,"along":{"low":?},"rightward":{},"upward":{"high":?}}`,
  step.name,
  step.along.low,
  step.upward.high,
)

// Each face is a field's label, and what goes in it, as in "120 Left".
fn type_faces(tab: BrowserTab, faces: [(Str, Str)]) {
  for (label, entry) in faces {
    (distance, side) = entry.cut(' ')
    if side is some(way) { tab.click(css("[aria-label^='{label}:'] button", text: way)) }
    tab.type(label, distance)
  }
}

// Types in the open dialog, and presses Save.
pub fn fill_obstacle(tab: BrowserTab, name: Str, faces: [(Str, Str)]) {
  tab.type("Name", name)
  type_faces(tab, faces)
  tab.click("Save")
}

// Opens the dialog and types the obstacle, but doesn't press Save.
pub fn draft_obstacle(tab: BrowserTab, obstacle: Obstacle) {
  tab.click("Add an obstacle")
  tab.type("Name", obstacle.name)
  for (label, face, negative, positive) in [
    ("Near face", obstacle.along.low, "", ""),
    ("Far face", obstacle.along.high, "", ""),
    ("Left face", obstacle.rightward.low, " Left", " Right"),
    ("Right face", obstacle.rightward.high, " Left", " Right"),
    ("Bottom face", obstacle.upward.low, " Down", " Up"),
    ("Top face", obstacle.upward.high, " Down", " Up"),
  ] {
    at = face else continue
    type_faces(tab, [(label, "{at.abs()}{if at < 0 { negative } else { positive }}")])
  }
}

pub fn add_obstacle(tab: BrowserTab, obstacle: Obstacle) {
  draft_obstacle(tab, obstacle)
  tab.click("Save")
}

pub fn click_beside_dialog(tab: BrowserTab) {
  tab.point_at(css("dialog"), 10, 10)
  tab.point_at(css("dialog"), -30, 10)
  tab.pointer_down()
  tab.pointer_up()
}

pub fn remove_obstacle(tab: BrowserTab, name: Str) {
  tab.click("Edit {name}")
  tab.click("Remove")
}

pub fn listed_obstacles(tab: BrowserTab) -> List<Text> { tab.texts(css(".obstacles strong")) }

pub fn verdict_on(tab: BrowserTab, angle: Str) -> List<Text> {
  at = tab.texts(css(".choice strong")).find("{angle}° elbow") else panic("there's no such elbow")
  tab.texts(css(".elbows li:nth-child({at + 1}) .verdict"))
}

pub fn moved(tab: BrowserTab) -> Text { tab.texts(css(".moved")).join("") }

// The owner's phone.
pub fn open_phone() -> BrowserTab {
  tab = open_blank_tab()
  tab.add_touch_screen()
  tab.resize(390, 844)
  tab.visit("/")
  tab
}

pub fn all_that_is_saved(tab: BrowserTab) -> List<Text?> {
  tab.stored_keys(:unsent).sorted().map(key => tab.stored(:unsent, key))
}

// Selects all that can be pressed, including whatever is added later.
pub const controls = "a, button, input, select, [tabindex='0']"
