// Finds a place for each label where it covers no other, and as little of the pipe as it can.
import vectors { Vec2, vec2 }
import ./scene { Ink, Label }

pub const label_height = 22.0

type Spot = Vec2<F64>

// `anchor` is the point that the label is about.
pub data Placed { text: Text, ink: Ink, anchor: Spot, center: Spot, width: F64 }

// The labels are already in the screen's coordinates, and earlier ones get the better places.
// `pipe` has points all along the pipe.
pub fn place_labels(labels: [Label], pipe: [Spot], frame: Spot) -> List<Placed> {
  var placed = List<Placed>()
  for label in labels {
    nearby = candidates(label).map(it => it.kept_in(frame))
    var free = nearby.filter(it => it.is_clear_of(placed))
    if free.is_empty() {
      free = anywhere(nearby[0], frame).filter(it => it.is_clear_of(placed))
    }

    placed.push(free.min_by(it => cost(it, label, pipe)) else nearby[0])
  }

  placed
}

// A label may go on its line, or at several distances to either side of it.
fn candidates(label: Label) -> List<Placed> {
  (from, to) = (label.from.xy(), label.to.xy())
  heading = (to - from).normalize() else vec2(1.0, 0.0)
  normal = vec2(heading.y, -heading.x)
  width = max(label_height, 6.9 * F64(label.text.char_count()) + 12.0)
  clear = (normal.x.abs() * width + normal.y.abs() * label_height) / 2.0 + 4.0

  var found = List<Placed>()
  for fraction in [0.5, 0.35, 0.65, 0.2, 0.8] {
    anchor = from.mix(to, fraction)
    for distance in [0.0, clear, clear + 14.0, clear + 30.0, clear + 54.0, clear + 80.0] {
      for side in [1.0, -1.0] {
        center = anchor + normal * (side * distance)
        found.push(Placed { text: label.text, ink: label.ink, anchor, center, width })
      }
    }
  }

  found
}

// When it's crowded around its line, a label can go anywhere in the frame.
fn anywhere(label: Placed, frame: Spot) -> List<Placed> {
  var found = List<Placed>()
  for row in 0..=10 {
    for column in 0..=10 {
      center = frame.times(vec2(F64(column), F64(row))) / 10.0
      found.push(Placed { ..label, center }.kept_in(frame))
    }
  }

  found
}

fn Placed.kept_in(self, frame: Spot) -> Placed {
  half = vec2(@width, label_height) / 2.0 + vec2(1.0, 1.0)
  Placed { ..self, center: @center.max(half).min(frame - half) }
}

fn cost(candidate: Placed, label: Label, pipe: [Spot]) -> Int {
  middle = label.from.xy().mix(label.to.xy(), 0.5)
  distance = (candidate.center - middle).length().to_int_clamped(0, 10_000)
  if label.away_from is not some(inside) { return distance }

  is_outside = (candidate.center - candidate.anchor).dot(candidate.anchor - inside.xy()) > 0.0
  on_pipe = pipe.count(spot => candidate.is_within(spot, vec2(3.0, 3.0)))
  distance + 25 * on_pipe + if is_outside { 0 } else { 70 }
}

fn Placed.is_clear_of(self, others: [Placed]) -> Bool { not others.any(other => @overlaps(other)) }

pub fn Placed.overlaps(self, other: Placed) -> Bool {
  @is_within(other.center, vec2(other.width, label_height) / 2.0 + vec2(2.0, 2.0))
}

fn Placed.is_within(self, spot: Spot, reach: Spot) -> Bool {
  gap = (spot - @center).abs() - reach
  gap.x < @width / 2.0 and gap.y < label_height / 2.0
}
