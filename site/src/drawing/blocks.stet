// Puts the obstacles around a route. One may have no end, or be far away, so only the space near
// the pipe is to scale. Beyond that an obstacle is cut off, or drawn at the edge.
import vectors { vec3 }
import ../obstacle { Obstacle }
import ./camera { Point }
import ./model { Model }
import ./scene { Block, Side }

// These are shares of the distance from A to B, and are measured out from the pipe.
const reach_to_scale = 0.2
const reach_of_open_side = 0.08

// This share is the least that's drawn of an obstacle that's cut off.
const thinnest = 0.06

pub type Axis = along | upward | rightward

// Where a block starts and ends in one direction, and whether the obstacle has a face there.
data Span { low: F64, high: F64, has_low_face: Bool, has_high_face: Bool }

// A view that looks along `seen_along` leaves the faces across it unmarked, since their outlines
// would look like ends that the obstacle doesn't have.
pub fn block_of(model: Model, obstacle: Obstacle, seen_along: Axis?) -> Block {
  spans = Axis.all.map(axis => span_of(model, obstacle, axis))
  low = vec3(spans[0].low, spans[1].low, spans[2].low)
  high = vec3(spans[0].high, spans[1].high, spans[2].high)
  var sides = List<Side>()
  for i, axis in Axis.all {
    span = spans[i]
    for (at, has_face) in [(span.low, span.has_low_face), (span.high, span.has_high_face)] {
      sides.push(Side {
        corners: corners(low, high, axis, at),
        is_face: has_face and seen_along != axis,
      })
    }
  }

  Block { low, high, sides }
}

// Says whether any face of an obstacle is too far from the pipe to be drawn where it is.
pub fn has_far_faces(model: Model) -> Bool {
  model.route.job.zones.any(zone => Axis.all.any(axis => {
    (low, high) = faces_of(model, zone.obstacle, axis)
    (least, most) = around_pipe(model, axis, reach_to_scale)
    [low, high].any(face => face is some(at) and not (least <= at <= most))
  }))
}

fn span_of(model: Model, obstacle: Obstacle, axis: Axis) -> Span {
  (given_low, given_high) = faces_of(model, obstacle, axis)
  (least, most) = around_pipe(model, axis, reach_to_scale)
  low: F64? = if given_low is some(at) and at >= least { min(at, most) } else { none }
  high: F64? = if given_high is some(at) and at <= most { max(at, least) } else { none }

  (start, end) = around_pipe(model, axis, reach_of_open_side)
  depth = thinnest * model.b.length()
  Span {
    low: low else min(start, (high else end) - depth),
    high: high else max(end, (low else start) + depth),
    has_low_face: low is not none,
    has_high_face: high is not none,
  }
}

fn faces_of(model: Model, obstacle: Obstacle, axis: Axis) -> (F64?, F64?) {
  faces = match axis {
    :along => obstacle.along
    :upward => obstacle.upward
    :rightward => obstacle.rightward
  }

  if axis != :along {
    return (faces.low.map(at => F64(at)), faces.high.map(at => F64(at)))
  }

  (faces.low.map(at => model.drawn_distance(at)), faces.high.map(at => model.drawn_distance(at)))
}

fn around_pipe(model: Model, axis: Axis, share: F64) -> (F64, F64) {
  end = model.b.component(Int(axis))
  reach = model.radius + share * model.b.length()
  (min(end, 0.0) - reach, max(end, 0.0) + reach)
}

// Goes around the side of a box that's across `axis`, at `at`.
fn corners(low: Point, high: Point, axis: Axis, at: F64) -> List<Point> {
  [(low, low), (low, high), (high, high), (high, low)].map(((one, other)) => match axis {
    :along => vec3(at, one.y, other.z)
    :upward => vec3(one.x, at, other.z)
    :rightward => vec3(one.x, other.y, at)
  })
}
