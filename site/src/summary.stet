// Puts a route into words, for a message or the top of a printout.
import ./angle { angle_text }
import ./length { Diameter }
import ./obstacle { Obstacle }
import ./offset { Offset }
import ./route { Route }
import ./words { say }
import ./zone { Zone }

pub fn as_message(route: Route, diameter: Diameter?, is_obstacle_lost: Bool = false) -> Text {
  offset = route.job.offset
  var lines = heading(route)
  if is_obstacle_lost { lines.push(say(:obstacles_damaged)) }
  lines += [
    cut_line(1, say(:first_piece), route.first.cut, is_offcut: route.is_offcut(:first)),
    cut_line(2, say(:middle_piece), route.middle.cut),
    cut_line(3, say(:last_piece), route.last.cut, is_offcut: route.is_offcut(:last)),
    say(:rotation_is(offset.roll().to_fixed(1), way(offset))),
  ]

  if diameter is some(known) { lines.push(say(:mark_is(tape_mark(offset, known), known))) }
  (lines + obstacle_lines(route.job.zones)).join("\n")
}

fn cut_line(number: Int, name: Str, length: Int, is_offcut: Bool = false) -> Text {
  line = say(:cut_is(number, name, length))
  if is_offcut { "{line} ({say(:no_cut_needed)})" } else { line }
}

// Says what the route keeps clear of, and by how much. With no obstacles there's nothing to say.
pub fn obstacle_lines(zones: [Zone]) -> List<Text> {
  first = zones.first() else return []
  lines = zones.map(zone => say(:obstacle_is(zone.obstacle.name, faces_text(zone.obstacle))))
  [say(:obstacles_are)] + lines + [say(:clearance_is(first.clearance))]
}

// Says which job and which elbows the cuts are for.
pub fn heading(route: Route) -> List<Text> {
  (offset, elbow) = (route.job.offset, route.elbow)
  side = say(if offset.is_left { :left } else { :right })
  level = say(if offset.is_down { :down } else { :up })
  sizes = say(:elbow_sizes(elbow.socket, elbow.center_to_mouth))
  var lines: List<Text> = [
    say(:job_is(offset.sideways, side, offset.vertical, level, route.job.room)),
    "{say(:for_elbows(angle_text(elbow.angle)))} ({sizes})",
  ]
  if route.job.bare_pipe > 0 { lines.push(say(:bare_pipe_is(route.job.bare_pipe))) }
  lines
}

// Which way the first elbow is rotated.
pub fn way(offset: Offset) -> Text {
  if offset.sideways == 0 {
    return say(if offset.is_down { :straight_down } else { :straight_up })
  }

  say(if offset.is_left { :counterclockwise } else { :clockwise })
}

// Writes the distance around the pipe as it's read from a tape, as in 35.5 or 15.
pub fn tape_mark(offset: Offset, diameter: Diameter) -> Text {
  text = offset.roll_around(diameter).to_fixed(1)
  text.strip_suffix(".0") else text
}

pub fn obstacle_names(zones: [Zone]) -> Text { listed(zones.map(zone => zone.obstacle.name)) }

// Gives each face that isn't blank, as in "near 400, top 100 up".
pub fn faces_text(obstacle: Obstacle) -> Text {
  var faces = List<Text>()
  if obstacle.along.low is some(at) { faces.push(say(:near_is(at))) }
  if obstacle.along.high is some(at) { faces.push(say(:far_is(at))) }
  if obstacle.rightward.low is some(at) { faces.push(say(:left_face_is(to_side(at)))) }
  if obstacle.rightward.high is some(at) { faces.push(say(:right_face_is(to_side(at)))) }
  if obstacle.upward.low is some(at) { faces.push(say(:bottom_is(to_level(at)))) }
  if obstacle.upward.high is some(at) { faces.push(say(:top_is(to_level(at)))) }
  listed(faces)
}

fn to_side(at: Int) -> Text {
  if at == 0 {
    "0"
  } else {
    say(if at < 0 { :leftward(-at) } else { :rightward(at) })
  }
}

fn to_level(at: Int) -> Text {
  if at == 0 {
    "0"
  } else {
    say(if at < 0 { :downward(-at) } else { :upward(at) })
  }
}

pub fn listed(items: [Text]) -> Text { items.join("{say(:comma)} ") }
