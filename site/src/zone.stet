// Works out where the pipe's center line would come too near to an obstacle.
import ./length { Diameter, Length, Position, max_length }
import ./obstacle { Faces, Obstacle }
import ./stretch { Stretch }

part proofs/zone

// The space that the center line has to keep out of. It's the obstacle, grown on every side.
pub data Zone { obstacle: Obstacle, clearance: Length, diameter: Diameter }

// The center line's shape, which is the same wherever the offset is slid to.
pub data Line { room: Length, advance: Length, rightward: Position, upward: Position }

pub spec data Point { along: Int, rightward: Int, upward: Int }

// A fraction of the way from one point to another.
spec data Share { part: Int, whole: Int }

// Says that the straight line between two points goes inside the zone. Touching it doesn't count.
pub spec fn Zone.is_entered(self, from: Point, to: Point) -> Bool {
  opaque

  any share: Share { @has_point(from, to, share) }
}

spec fn Zone.has_point(self, from: Point, to: Point, share: Share) -> Bool {
  0 <= share.part <= share.whole
    and share.whole > 0
    and @is_between(@obstacle.along, from.along, to.along, share)
    and @is_between(@obstacle.rightward, from.rightward, to.rightward, share)
    and @is_between(@obstacle.upward, from.upward, to.upward, share)
}

// Both sides of each comparison are multiplied by `share.whole`, so that nothing is rounded.
spec fn Zone.is_between(self, faces: Faces, from: Int, to: Int, share: Share) -> Bool {
  growth = @clearance + (@diameter + 1) / 2
  position = from * share.whole + (to - from) * share.part
  (if faces.low is some(low) { (low - growth) * share.whole < position } else { true })
    and (if faces.high is some(high) { position < (high + growth) * share.whole } else { true })
}

// Follows the center line from A, through both elbows' centers, to B. The first elbow's center is
// `first` from A.
pub spec fn Zone.is_hit(self, line: Line, first: Int) -> Bool {
  opaque

  a = Point { along: 0, rightward: 0, upward: 0 }
  one = Point { along: first, rightward: 0, upward: 0 }
  other = Point { along: first + line.advance, rightward: line.rightward, upward: line.upward }
  b = Point { along: line.room, rightward: line.rightward, upward: line.upward }
  @is_entered(a, one) or @is_entered(one, other) or @is_entered(other, b)
}

// Neither end is in it.
data Gap { low: Int, high: Int }

fn Gap.has(self, position: Int) -> Bool { @low < position < @high }

// No pipe goes beyond `max_length`, so a face that's put there is as good as none.
fn Zone.grown(self, faces: Faces) -> Gap {
  growth = @clearance + @diameter.ceil_div(2)
  Gap { low: (faces.low else -max_length) - growth, high: (faces.high else max_length) + growth }
}

// The distances from A at which the first elbow's center makes the line hit the zone. They're all
// in one stretch, since a box has no dents.
pub fn Zone.blocked(self, line: Line) -> Stretch {
  claim every first in 0..=line.room - line.advance { result.has(first) == @is_hit(line, first) }

  along = @grown(@obstacle.along)
  (rightward, upward) = (@grown(@obstacle.rightward), @grown(@obstacle.upward))

  // The middle piece is divided into so many steps that it meets each face at a whole one.
  (wide, tall) = (max(line.rightward.abs(), 1), max(line.upward.abs(), 1))
  (one, other) = (crossing(rightward, line.rightward, tall), crossing(upward, line.upward, wide))
  middle = blocked_middle(along, one, other, wide * tall, line.advance)

  // A straight piece that heads for the zone is in it once it's long enough to get there.
  is_ahead_of_a = rightward.has(0) and upward.has(0)
  is_ahead_of_b = rightward.has(line.rightward) and upward.has(line.upward)
  proof pieces_join(self, line, middle)
  if along.low >= line.room { return Stretch { from: 1, to: 0 } }
  Stretch {
    from: if is_ahead_of_b { 0 } else { middle.from },
    to: if is_ahead_of_a { line.room } else { middle.to },
  }
}

// Says whether one straight pipe from A to B would hit the zone.
pub fn Zone.blocks_straight(self, room: Length) -> Bool {
  spec a = Point { along: 0, rightward: 0, upward: 0 }
  claim result == @is_entered(a, Point { ..a, along: room })

  proof { straight_piece(self, 0, room, 0, 0) }

  @blocked(Line { room, advance: 0, rightward: 0, upward: 0 }).has(room)
}

// What's blocked for the middle piece alone, which is level with the zone for the steps that are in
// both `one` and `other`.
fn blocked_middle(along: Gap, one: Gap, other: Gap, steps: Int, advance: Length) -> Stretch {
  (enters, leaves) = (max(0, max(one.low, other.low)), min(steps, min(one.high, other.high)))
  if enters >= leaves { return Stretch { from: 1, to: 0 } }
  Stretch {
    from: along.low + 1 - (leaves * advance).ceil_div(steps),
    to: along.high - 1 - enters * advance / steps,
  }
}

// The steps between which a line from 0 to `end` is in the gap, at `scale` steps to a millimeter. A
// line that stays at 0 has just `scale` steps.
fn crossing(gap: Gap, end: Int, scale: Int) -> Gap {
  if end > 0 { return Gap { low: gap.low * scale, high: gap.high * scale } }
  if end < 0 {
    return Gap { low: -gap.high * scale, high: -gap.low * scale }
  }

  if gap.has(0) { Gap { low: -scale, high: 2 * scale } } else { Gap { low: 0, high: 0 } }
}
