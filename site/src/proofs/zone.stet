part of zone

// Shows that the stretch which `Zone.blocked` works out is just where some point of the line is in
// the zone.

spec fn Share.is_valid(self) -> Bool { 0 <= @part <= @whole and @whole > 0 }

// Says that the point which is that share of the way from `from` to `to` is in the gap.
spec fn Gap.holds(self, from: Int, to: Int, share: Share) -> Bool {
  @low * share.whole < from * share.whole + (to - from) * share.part < @high * share.whole
}

// For any point that a pipe can reach, a blank face is the same as one at the limit.
proof fn grown_holds(zone: Zone, faces: Faces, from: Position, to: Position, share: Share) {
  require share.is_valid()
  claim zone.is_between(faces, from, to, share) == zone.grown(faces).holds(from, to, share)
}

proof fn level_holds(gap: Gap, at: Int, share: Share) {
  require share.is_valid()
  claim gap.holds(at, at, share) == (gap.low < at < gap.high)
}

proof fn crossing_holds(gap: Gap, end: Position, scale: Length, share: Share) {
  require share.is_valid(), scale > 0, -300_000 <= gap.low <= gap.high <= 300_000
  claim gap.holds(0, end, share)
    == crossing(gap, end, scale).holds(0, max(end.abs(), 1) * scale, share)
}

// Says that a point of the middle piece is in the zone, with its place across the run in steps.
spec fn meets(
  along: Gap,
  one: Gap,
  other: Gap,
  steps: Int,
  advance: Int,
  first: Int,
  share: Share,
) -> Bool {
  share.is_valid()
    and along.holds(first, first + advance, share)
    and one.holds(0, steps, share)
    and other.holds(0, steps, share)
}

// Says that the part of the middle piece that's level with the zone overlaps it along the run.
spec fn is_reached(
  along: Gap,
  enters: Int,
  leaves: Int,
  steps: Int,
  advance: Int,
  first: Int,
) -> Bool {
  enters < leaves
    and (along.low - first) * steps < leaves * advance
    and enters * advance < (along.high - first) * steps
}

proof fn point_is_blocked(
  along: Gap,
  one: Gap,
  other: Gap,
  steps: Int,
  advance: Int,
  first: Int,
  share: Share,
) {
  spec enters = max(0, max(one.low, other.low))
  spec leaves = min(steps, min(one.high, other.high))

  require steps > 0, advance >= 0, meets(along, one, other, steps, advance, first, share)

  claim is_reached(along, enters, leaves, steps, advance, first)
}

// The point that's halfway through the part of the middle piece that's in the zone.
spec fn halfway(
  along: Gap,
  enters: Int,
  leaves: Int,
  steps: Int,
  advance: Int,
  first: Int,
) -> Share {
  if advance == 0 { return Share { part: enters + leaves, whole: 2 * steps } }
  start = max(enters * advance, (along.low - first) * steps)
  end = min(leaves * advance, (along.high - first) * steps)
  Share { part: start + end, whole: 2 * steps * advance }
}

proof fn halfway_is_inside(
  along: Gap,
  enters: Int,
  leaves: Int,
  steps: Int,
  advance: Int,
  first: Int,
  share: Share,
) {
  require steps > 0, advance >= 0, along.low < along.high, 0 <= enters, leaves <= steps
  require is_reached(along, enters, leaves, steps, advance, first)
  require share == halfway(along, enters, leaves, steps, advance, first)
  claim share.is_valid()
  claim along.holds(first, first + advance, share)
  claim enters * share.whole < steps * share.part < leaves * share.whole

  if advance > 0 {
    mul_monotonic(leaves, steps, advance)
    prove 2 * (along.low - first) * steps < share.part < 2 * (along.high - first) * steps
  }
}

// The first elbow is at a whole millimeter, so rounding the stretch's ends loses nothing.
proof fn rounding_is_exact(
  along: Gap,
  one: Gap,
  other: Gap,
  steps: Int,
  advance: Length,
  first: Length,
) {
  spec enters = max(0, max(one.low, other.low))
  spec leaves = min(steps, min(one.high, other.high))

  require 0 < steps <= max_length * max_length, -300_000 <= along.low < along.high <= 300_000

  claim blocked_middle(along, one, other, steps, advance).has(first)
    == is_reached(along, enters, leaves, steps, advance, first)

  if enters < leaves { rounded_down(along.high - first, enters * advance, steps) }
}

proof fn rounded_down(whole: Int, top: Int, bottom: Int) {
  require top >= 0, bottom > 0
  claim (top / bottom < whole) == (top < whole * bottom)
}

spec fn Zone.is_level_with(self, rightward: Position, upward: Position) -> Bool {
  @grown(@obstacle.rightward).has(rightward) and @grown(@obstacle.upward).has(upward)
}

spec fn Zone.is_inside_gaps(self, from: Point, to: Point, share: Share) -> Bool {
  share.is_valid()
    and @grown(@obstacle.along).holds(from.along, to.along, share)
    and @grown(@obstacle.rightward).holds(from.rightward, to.rightward, share)
    and @grown(@obstacle.upward).holds(from.upward, to.upward, share)
}

spec fn Point.is_in_reach(self) -> Bool {
  0 <= @along <= max_length
    and -max_length <= @rightward <= max_length
    and -max_length <= @upward <= max_length
}

proof fn in_gaps(zone: Zone, from: Point, to: Point, share: Share) {
  require from.is_in_reach(), to.is_in_reach()
  claim zone.has_point(from, to, share) == zone.is_inside_gaps(from, to, share)

  if share.is_valid() {
    grown_holds(zone, zone.obstacle.along, from.along, to.along, share)
  }
}

proof fn straight_piece(
  zone: Zone,
  start: Length,
  end: Length,
  rightward: Position,
  upward: Position,
) {
  spec from = Point { along: start, rightward, upward }
  spec to = Point { along: end, rightward, upward }
  spec along = zone.grown(zone.obstacle.along)

  require start <= end

  claim zone.is_entered(from, to)
    == (zone.is_level_with(rightward, upward) and along.low < end and start < along.high)

  if zone.is_level_with(rightward, upward) and along.low < end and start < along.high {
    spec at = max(start, along.low + 1)
    spec inside = Share { part: at - start, whole: max(end - start, 1) }
    level_holds(zone.grown(zone.obstacle.rightward), rightward, inside)
    level_holds(along, at, inside)
  }
}

proof fn middle_point(zone: Zone, line: Line, first: Length, share: Share) {
  spec from = Point { along: first, rightward: 0, upward: 0 }
  spec to = Point { along: first + line.advance, rightward: line.rightward, upward: line.upward }
  spec wide = max(line.rightward.abs(), 1)
  spec tall = max(line.upward.abs(), 1)
  spec one = crossing(zone.grown(zone.obstacle.rightward), line.rightward, tall)
  spec other = crossing(zone.grown(zone.obstacle.upward), line.upward, wide)

  require first + line.advance <= line.room

  claim zone.has_point(from, to, share)
    == meets(zone.grown(zone.obstacle.along), one, other, wide * tall, line.advance, first, share)

  in_gaps(zone, from, to, share)
  if share.is_valid() {
    crossing_holds(zone.grown(zone.obstacle.rightward), line.rightward, tall, share)
    crossing_holds(zone.grown(zone.obstacle.upward), line.upward, wide, share)
  }
}

proof fn halfway_meets(
  along: Gap,
  one: Gap,
  other: Gap,
  steps: Int,
  advance: Int,
  first: Int,
  share: Share,
) {
  spec enters = max(0, max(one.low, other.low))
  spec leaves = min(steps, min(one.high, other.high))

  require steps > 0, advance >= 0, along.low < along.high
  require is_reached(along, enters, leaves, steps, advance, first)
  require share == halfway(along, enters, leaves, steps, advance, first)

  claim meets(along, one, other, steps, advance, first, share)

  halfway_is_inside(along, enters, leaves, steps, advance, first, share)
}

proof fn middle_piece(zone: Zone, line: Line, first: Length) {
  spec from = Point { along: first, rightward: 0, upward: 0 }
  spec to = Point { along: first + line.advance, rightward: line.rightward, upward: line.upward }
  spec wide = max(line.rightward.abs(), 1)
  spec tall = max(line.upward.abs(), 1)
  spec steps = wide * tall
  spec along = zone.grown(zone.obstacle.along)
  spec one = crossing(zone.grown(zone.obstacle.rightward), line.rightward, tall)
  spec other = crossing(zone.grown(zone.obstacle.upward), line.upward, wide)
  spec enters = max(0, max(one.low, other.low))
  spec leaves = min(steps, min(one.high, other.high))

  require first + line.advance <= line.room

  claim zone.is_entered(from, to) == is_reached(along, enters, leaves, steps, line.advance, first)

  prove every share: Share {
    if zone.has_point(from, to, share) {
      is_reached(along, enters, leaves, steps, line.advance, first)
    }
  } by {
    middle_point(zone, line, first, share)
    point_is_blocked(along, one, other, steps, line.advance, first, share)
  }

  if is_reached(along, enters, leaves, steps, line.advance, first) {
    spec inside = halfway(along, enters, leaves, steps, line.advance, first)
    halfway_meets(along, one, other, steps, line.advance, first, inside)
    middle_point(zone, line, first, inside)
  }
}

// A middle piece that starts or ends level with the zone is blocked wherever that end is in it.
proof fn middle_bounds(along: Gap, one: Gap, other: Gap, steps: Int, advance: Length) {
  spec middle = blocked_middle(along, one, other, steps, advance)

  require 0 < steps <= max_length * max_length, -300_000 <= along.low < along.high <= 300_000

  claim middle.to < middle.from or middle.from > along.low - advance
  claim if one.has(0) and other.has(0) {
    middle.from <= along.low + 1 and middle.to == along.high - 1
  }

  claim if one.has(steps) and other.has(steps) {
    middle.from == along.low + 1 - advance and middle.to >= along.high - 1 - advance
  }
}

proof fn crossing_ends(gap: Gap, end: Position, scale: Length) {
  require scale > 0, -300_000 <= gap.low <= gap.high <= 300_000
  claim crossing(gap, end, scale).has(0) == gap.has(0)
  claim crossing(gap, end, scale).has(max(end.abs(), 1) * scale) == gap.has(end)
}

// What the three pieces block joins into one stretch.
proof fn pieces_join(zone: Zone, line: Line, middle: Stretch) {
  spec wide = max(line.rightward.abs(), 1)
  spec tall = max(line.upward.abs(), 1)
  spec along = zone.grown(zone.obstacle.along)
  spec one = crossing(zone.grown(zone.obstacle.rightward), line.rightward, tall)
  spec other = crossing(zone.grown(zone.obstacle.upward), line.upward, wide)
  spec is_ahead_of_a = zone.is_level_with(0, 0)
  spec is_ahead_of_b = zone.is_level_with(line.rightward, line.upward)

  require middle == blocked_middle(along, one, other, wide * tall, line.advance)

  claim every first in 0..=line.room - line.advance {
    zone.is_hit(line, first)
      == (along.low < line.room
        and (is_ahead_of_b or middle.from <= first)
        and (is_ahead_of_a or first <= middle.to))
  } by {
    // The line is hit just where one of its three pieces is.
    straight_piece(zone, 0, first, 0, 0)
    middle_piece(zone, line, first)
    straight_piece(zone, first + line.advance, line.room, line.rightward, line.upward)
    rounding_is_exact(along, one, other, wide * tall, line.advance, first)
    crossing_ends(zone.grown(zone.obstacle.rightward), line.rightward, tall)
    crossing_ends(zone.grown(zone.obstacle.upward), line.upward, wide)
    middle_bounds(along, one, other, wide * tall, line.advance)
  }
}
