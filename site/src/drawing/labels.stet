// Finds a place for each label where it covers no other. A measurement keeps off the pipe too.
import vectors { Vec2, vec2 }
import ./scene { Ink, Label }

pub const label_height = 22.0

type Spot = Vec2<F64>

// A round patch of the drawing that labels should keep off.
pub data Patch { center: Spot, radius: F64 }

// Covers a line with a patch every few pixels.
pub fn patches_along(from: Spot, to: Spot, radius: F64) -> List<Patch> {
  steps = ((to - from).length() / 8.0).to_int_clamped(1, 200)
  List.filled_by(steps + 1, step => Patch { center: from.mix(to, F64(step) / F64(steps)), radius })
}

// `anchor` is the point that the label is about.
pub data Placed { text: Text, ink: Ink, hue: Int, anchor: Spot, center: Spot, width: F64 }

// The labels are already in the screen's coordinates, and of those whose kinds have the same turn,
// the earlier get the better places.
pub fn place_labels(labels: [Label], pipe: [Patch], frame: Spot) -> List<Placed> {
  rulers = labels.filter(label => label.kind == :ruler)
  columns = spread(rulers, frame.x)
  var placed = List<Placed>(), bottom = frame.y
  for label in labels.sorted_by(it => it.kind.turn) {
    keep_off = if label.kind.may_cover_pipe { pipe[..0] } else { pipe }
    sides = other_sides(labels, label)
    column = rulers.find(label).map(at => columns[at])
    nearby = candidates(label, column).map(it => it.kept_in(frame))
    var free = nearby.filter(it => it.is_clear_of(placed, keep_off))
    if free.is_empty() {
      free = anywhere(nearby[0], frame).filter(it => it.is_clear_of(placed, keep_off))
    }

    // There may be any number of names, so one that finds no room gets a row below the frame.
    if free.is_empty() and label.kind == :obstacle {
      bottom += label_height + 4.0
      free.push(Placed {
        ..nearby[0],
        center: vec2(nearby[0].center.x, bottom - label_height / 2.0),
      })
    }

    placed.push(free.min_by(it => cost(it, label, sides, pipe)) else nearby[0])
  }

  placed
}

// A label that lay over another side of a triangle would seem to be about that one.
fn other_sides(labels: [Label], label: Label) -> List<Patch> {
  others = labels.filter(other => other != label and other.kind is :triangle(_))
  others.flat_map(other => patches_along(other.from.xy(), other.to.xy(), 1.0))
}

// Gives each of a ruler's labels its own column, from left to right, as near to the middle of its
// span as its neighbors and the frame allow. Returns the columns' centers.
fn spread(rulers: [Label], frame_width: F64) -> List<F64> {
  widths = rulers.map(label => width_of(label.text) + 3.0)
  packed = List.filled_by(rulers.size, i => widths[..i].sum() + widths[i] / 2.0)

  // They start packed against the left edge, and each wants to shift to its span. One that shifted
  // further than a label on its right would run into it, so the two split the difference.
  wanted = List.filled_by(rulers.size, i => (rulers[i].from.x + rulers[i].to.x) / 2.0 - packed[i])
  List.filled_by(rulers.size, i => {
    var (most, least) = (wanted[i], wanted[i])
    for shift in wanted[..i] { most = max(most, shift) }
    for shift in wanted[i..] { least = min(least, shift) }
    packed[i] + max(min((most + least) / 2.0, frame_width - widths.sum()), 0.0)
  })
}

// A label may go on its line, or at several distances from it. One that has a column stays in that.
fn candidates(label: Label, column: F64?) -> List<Placed> {
  width = width_of(label.text)
  var found = List<Placed>()
  for fraction in [0.5, 0.35, 0.65, 0.2, 0.8] {
    anchor = label.from.xy().mix(label.to.xy(), fraction)
    on_line = vec2(column else anchor.x, anchor.y)
    for direction in directions(label) {
      clear = (direction.x.abs() * width + direction.y.abs() * label_height) / 2.0 + 4.0
      for distance in [0.0, clear, clear + 14.0, clear + 30.0, clear + 54.0, clear + 80.0] {
        center = on_line + direction * distance
        found.push(Placed {
          text: label.text,
          ink: label.ink,
          hue: label.hue,
          anchor,
          center,
          width,
        })
      }
    }
  }

  found
}

fn directions(label: Label) -> List<Spot> {
  heading = (label.to - label.from).xy().normalize() else vec2(1.0, 0.0)
  square: List<Spot> = [vec2(heading.y, -heading.x), vec2(-heading.y, heading.x)]
  if label.kind.may_move_level { square + [vec2(1.0, 0.0), vec2(-1.0, 0.0)] } else { square }
}

// This is a guess from the number of letters, of which Arabic's are the narrower.
fn width_of(text: Str) -> F64 {
  var width = 12.0
  for letter in text.chars {
    width += if letter is 'ء'..='\u{0652}' { 5.2 } else { 6.8 }
  }

  max(width, label_height)
}

// When it's crowded around its line, a label can go anywhere in the frame.
fn anywhere(label: Placed, frame: Spot) -> List<Placed> {
  var found = List<Placed>()
  for row in 0..=10 {
    for column in 0..=10 {
      center = frame.times(vec2(F64(column), F64(row))) / 10.0
      found.push(Placed { ..label, center }.kept_in(frame))
    }
  }

  found
}

fn Placed.kept_in(self, frame: Spot) -> Placed {
  half = vec2(@width, label_height) / 2.0 + vec2(1.0, 1.0)
  Placed { ..self, center: @center.max(half).min(frame - half) }
}

fn cost(candidate: Placed, label: Label, sides: [Patch], pipe: [Patch]) -> Int {
  middle = label.from.xy().mix(label.to.xy(), 0.5)
  leader = (candidate.center - candidate.anchor).length()
  distance = (leader + (candidate.anchor - middle).length()).to_int_clamped(0, 10_000)
  distance + match label.kind {
    :mark => 0
    :ruler => cost_of_covering(candidate, sides)
    :triangle(inside) => {
      is_inside = (candidate.center - candidate.anchor).dot(candidate.anchor - inside.xy()) <= 0.0
      cost_of_covering(candidate, sides) + if is_inside { 70 } else { 0 }
    }
    // A name that pointed at the pipe wouldn't show which obstacle it's for.
    :obstacle => if candidate.points_at(pipe) { 150 } else { 0 }
  }
}

fn cost_of_covering(candidate: Placed, sides: [Patch]) -> Int {
  25 * sides.count(patch => candidate.covers(patch))
}

fn Placed.points_at(self, patches: [Patch]) -> Bool {
  patches.any(patch => (patch.center - @anchor).length() < patch.radius + 4.0)
}

fn Placed.is_clear_of(self, others: [Placed], patches: [Patch]) -> Bool {
  not others.any(other => @overlaps(other)) and not patches.any(patch => @covers(patch))
}

fn Placed.covers(self, patch: Patch) -> Bool {
  @is_within(patch.center, vec2(patch.radius, patch.radius))
}

pub fn Placed.overlaps(self, other: Placed) -> Bool {
  @is_within(other.center, vec2(other.width, label_height) / 2.0 + vec2(2.0, 2.0))
}

fn Placed.is_within(self, spot: Spot, reach: Spot) -> Bool {
  gap = (spot - @center).abs() - reach
  gap.x < @width / 2.0 and gap.y < label_height / 2.0
}
