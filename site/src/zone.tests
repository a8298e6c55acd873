import ./helpers { duct, riser, step }
import ./slow_model { hits }

// The example job, with 45° elbows.
const example = Line { room: 700, advance: 250, rightward: -200, upward: 150 }

fn blocked_firsts(obstacle: Obstacle, clearance: Length, diameter: Diameter) -> (Int, Int)? {
  stretch = Zone { obstacle, clearance, diameter }.blocked(example)
  firsts = List.filled_by(451, first => first).filter(first => stretch.has(first))
  (try firsts.first(), try firsts.last())
}

// Grown by 26, Step starts at 374, and the pipe is above it after 210 of the advance.
test blocked_firsts {
  step, 10, 32  => (165, 450)
  step, 10, 25  => (173, 450)
  riser, 10, 32 => (122, 328)
  duct, 36, 32  => none
  duct, 37, 32  => (0, 450)
}

type Small = Int where -12 <= it <= 12
type Few = Int where 0 <= it <= 3

fn faces_of(one: Position?, other: Position?) -> Faces {
  if obstacle.are_in_order(one, other) {
    Faces { low: one, high: other }
  } else {
    Faces { low: other, high: one }
  }
}

fn expect_as_modeled(zone: Zone, line: Line, firsts: [Int]) {
  stretch = zone.blocked(line)
  for first in firsts.filter(first => 0 <= first <= line.room - line.advance) {
    expect stretch.has(first) == hits(
      zone.obstacle, zone.clearance, zone.diameter, first, line.advance, line.room, line.rightward,
      line.upward,
    )
  }
}

// With numbers this small, the line often just touches a face, an edge or a corner.
test "a small zone blocks just what the slow model says" (
  near: Small,
  far: Small?,
  left: Small?,
  right: Small?,
  bottom: Small?,
  top: Small?,
  rightward: Small,
  upward: Small,
  advance: Small,
  clearance: Few,
  extra: Few,
) {
  box = Obstacle {
    name: "Box",
    along: faces_of(near + 12, far.map(it => it + 12)),
    rightward: faces_of(left.map(it => it), right.map(it => it)),
    upward: faces_of(bottom.map(it => it), top.map(it => it)),
  }

  line = Line { room: 20, advance: advance.abs(), rightward, upward }
  expect_as_modeled(
    Zone { obstacle: box, clearance, diameter: 1 + extra },
    line,
    List.filled_by(21, first => first),
  )
}

test "any zone's stretch ends where the slow model says" (zone: Zone, line: Line) {
  Stretch { from, to } = zone.blocked(line)
  expect_as_modeled(zone, line, [0, from - 1, from, to, to + 1, line.room - line.advance])
}
