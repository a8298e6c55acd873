import messages
import ./angle { Angle }
import ./elbow { Elbow }
import ./helpers { Reading, expect_mark_to_face, expect_to_arrive, offset_to }
import ./plan { Choice, planned_route }
import ./route { Job }
import ./stock { Stock }

with Intl = messages.English {}

fn follow_message(route: Route, along: Int, rightward: Int, upward: Int) {
  [_, elbows, first, middle, last, rotation] =
    as_message(route, none).lines() else panic("a line is missing")
  after_colon: List<Text> =
    [first, middle, last, rotation].map(line => line.cut_text(": ").1 else "")
  expect_to_arrive(
    Reading { elbows, cuts: after_colon[..3], turn: after_colon[3] },
    along,
    rightward,
    upward,
  )
}

fn route_to(room: Int, rightward: Int, upward: Int, elbow: Elbow, first_cut: Int?) -> Route? {
  offset = offset_to(rightward, upward)
  planned_route(Job { offset, room, end_socket: 20 }, Stock([elbow]), Choice { first_cut })
}

type Across = Int where -100_000 <= it <= 100_000
type Depth = Int where 1 <= it <= 60

test "a plumber who has only the copied list arrives at B" (
  rightward: Across,
  upward: Across,
  bend: Angle,
  socket: Depth,
  beyond_socket: Depth,
  first_cut: Int?,
) {
  elbow = Elbow { angle: bend, socket, center_to_mouth: socket + beyond_socket }
  route = route_to(100_000, rightward, upward, elbow, first_cut) else return
  follow_message(route, 100_000, rightward, upward)
}

test "she arrives in every direction, even one that's a hair from straight up or down" {
  elbow = Elbow { angle: 60.00, socket: 18, center_to_mouth: 27 }
  distances = [-100_000, -730, -95, -1, 0, 1, 95, 730, 100_000]
  for rightward in distances {
    for upward in distances {
      if rightward.abs() <= 1 and upward.abs() <= 1 { continue }
      route = route_to(90_001, rightward, upward, elbow, none) else panic("the elbow was rejected")
      follow_message(route, 90_001, rightward, upward)
    }
  }
}

// A 90° elbow this small joins any two pipes that are 2 mm or more out of line.
fn follow_mark(diameter: Diameter, rightward: Int, upward: Int) {
  if rightward.abs() <= 1 and upward.abs() <= 1 { return }
  elbow = Elbow { angle: 90.00, socket: 1, center_to_mouth: 1 }
  route = route_to(1000, rightward, upward, elbow, none) else panic("the elbow was rejected")
  [_, _, _, _, _, turn, mark] = as_message(route, diameter).lines() else panic("a line is missing")
  expect mark.ends_with(" {diameter} mm")
  expect_mark_to_face(mark, turn, diameter, rightward, upward)
}

test "the copied mark faces B, for any job and pipe" (
  diameter: Diameter,
  rightward: Across,
  upward: Across,
) {
  follow_mark(diameter, rightward, upward)
}

test "the copied mark faces B in every direction, on the thinnest pipe and the thickest" {
  distances = [-100_000, -730, -95, -2, -1, 0, 1, 2, 95, 730, 100_000]
  diameters: List<Diameter> = [1, 2, 15, 20, 25, 32, 63, 110, 315, 99_999, 100_000]
  for diameter in diameters {
    for rightward in distances {
      for upward in distances { follow_mark(diameter, rightward, upward) }
    }
  }
}
