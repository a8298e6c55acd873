import messages
import vectors { Vec2, vec2 }
import ../angle { Angle }
import ../elbow { Elbow }
import ../helpers { offset_to }
import ../length { Length }
import ../obstacle { Faces, Obstacle }
import ../offset { Offset }
import ../route { Job, judge }
import ../zone { Zone }
import ./camera { from_a, from_corner, from_side, from_top }
import ./labels { Placed, label_height }
import ./picture { Picture, extra_height }

with Intl = messages.English {}

fn model_of(offset: Offset, angle: Angle) -> Model? {
  elbow = Elbow { angle, socket: 22, center_to_mouth: 30 }
  :offered(found) = judge(Job { offset, room: 100_000, end_socket: 22 }, elbow) else return none
  Model(found)
}

test "the triangles are right-angled, and join the two elbows" (offset: Offset, angle: Angle) {
  model = model_of(offset, angle) else return
  for triangle in triangles(model) {
    expect (triangle.start - triangle.corner).dot(triangle.end - triangle.corner) == 0.0
  }

  (across, slope) = (model.across_triangle(), model.along_triangle())
  expect slope.start == model.first and slope.end == model.second
  expect [across.start, across.end].has(slope.start)
    and [across.start, across.end].has(slope.corner)
}

test "each side is as long as its label says" (offset: Offset, angle: Angle) {
  model = model_of(offset, angle) else return
  for label in corner_scene(model).labels[5..] {
    length = (label.text.cut_last(' ').1 else "").to_float() else panic("the label has no number")
    expect (label.to - label.from).length().is_near(length, 1.0)
  }
}

test "the same cuts are drawn the same, whatever bare pipe was asked for" {
  elbow = Elbow { angle: 45.00, socket: 22, center_to_mouth: 30 }
  job = Job {
    offset: Offset { sideways: 300, vertical: 400 },
    room: each(2100, 50_000),
    end_socket: 22,
  }

  :offered(without) = judge(job, elbow) else panic("the elbow was rejected")
  :offered(asked) = judge(Job { ..job, bare_pipe: 600 }, elbow) else panic("the elbow was rejected")
  expect Model(asked).solids() == Model(without).solids()
}

test "names and rulers are on the parts that they're about" {
  elbow = Elbow { angle: 45.00, socket: 22, center_to_mouth: 30 }
  job = Job { offset: Offset { sideways: 300, vertical: 400 }, room: 1000, end_socket: 22 }
  :offered(centered) = judge(job, elbow) else panic("the elbow was rejected")
  model = Model(centered.with_first_cut(92))

  expect spans(top_scene(model))[2..] == [
    "1: 0 to 100",
    "2: 100 to 600",
    "3: 600 to 1000",
    "sideways 300: 100 to 100",
    "100 to center: 0 to 100",
    "advance 500: 100 to 600",
    "400 to center: 600 to 1000",
  ]
  expect spans(side_scene(model)).last() == "room 1000: 0 to 1000"
  expect spans(along_scene(model)).first() == "45°: 500 to 500"
  expect marks(model)[0].from.x < 0.0 and marks(model)[1].from.x > 1000.0
}

// Each label, with where its line starts and ends along the run.
fn spans(scene: Scene) -> List<Text> {
  scene.labels.map(it => "{it.text}: {it.from.x.to_fixed(0)} to {it.to.x.to_fixed(0)}")
}

test "even on a phone, labels stay in the frame and off each other" (offset: Offset, angle: Angle) {
  model = model_of(offset, angle) else return
  frame = vec2(320.0, 215.0)
  for picture in [
    Picture(corner_scene(model), from_corner(offset), frame),
    Picture(top_scene(model), from_top, frame),
    Picture(side_scene(model), from_side, frame),
    Picture(across_scene(model), from_a, frame),
  ] {
    for i, label in picture.labels {
      expect label.width / 2.0 <= label.center.x <= frame.x - label.width / 2.0
      expect label_height / 2.0 <= label.center.y <= frame.y - label_height / 2.0
      expect not picture.labels[..i].any(other => other.overlaps(label))
    }
  }
}

type Across = Int where -3000 <= it <= 3000
type Spare = Int where 0 <= it <= 3000
type Width = Int where 280 <= it <= 760

// The room has `spare` more than the route needs, and the first piece gets up to `slid` of that.
fn tight_model(rightward: Int, upward: Int, angle: Angle, spare: Int, slid: Int) -> Model? {
  offset = offset_to(rightward, upward)
  roomy = (try model_of(offset, angle)).route
  job = Job { ..roomy.job, room: try Length.of(roomy.room_needed() + spare) }
  :offered(found) = judge(job, roomy.elbow) else panic("the elbow was rejected")
  Model(found.with_first_cut(found.shortest_straight() + slid))
}

// How far a spot is from a label, which is drawn with round ends.
fn gap_to(label: Placed, spot: Vec2<F64>) -> F64 {
  away = (spot - label.center).abs()
  max(away.x - (label.width - label_height) / 2.0, 0.0).hypot(away.y) - label_height / 2.0
}

// It may touch the pipe, whose points are rounded to a hundredth of a pixel.
fn is_on_pipe(label: Placed, picture: Picture) -> Bool {
  for tube in picture.tubes {
    numbers = tube.spine.replace(",", " ").split(' ').list().filter_map(word => word.to_float())
    for at in 2..numbers.size by 2 {
      (from, to) = (vec2(numbers[at - 2], numbers[at - 1]), vec2(numbers[at], numbers[at + 1]))
      for step in 0..=100 {
        if gap_to(label, from.mix(to, F64(step) / 100.0)) < tube.radius - 0.01 { return true }
      }
    }
  }

  false
}

test "in any view, no measurement is 0 or lies on the pipe" (
  rightward: Across,
  upward: Across,
  angle: Angle,
  spare: Spare,
  slid: Spare,
  width: Width,
) {
  model = tight_model(rightward, upward, angle, spare, slid) else return
  frame = vec2(F64(width), 215.0)
  for picture in [
    Picture(top_scene(model), from_top, frame),
    Picture(side_scene(model), from_side, frame),
    Picture(corner_scene(model), from_corner(model.route.job.offset), frame),
  ] {
    for label in picture.labels[5..] {
      expect not is_on_pipe(label, picture)
      expect not label.text.ends_with(" 0")
    }
  }
}

// A piece's number that's crowded off the pipe may take the row that's nearest to the ruler.
test "with 90° elbows, each distance to a center is within two rows of its span" (
  rightward: Across,
  upward: Across,
  spare: Spare,
  slid: Spare,
  width: Width,
) {
  model = tight_model(rightward, upward, 90.00, spare, slid) else return
  picture = Picture(top_scene(model), from_top, vec2(F64(width), 215.0))
  distances = picture.labels.filter(label => label.text.ends_with("to center"))
  expect distances.size == 2
  for label in distances { expect gap_to(label, label.anchor) <= 2.0 * label_height }
}

test "the labels on the top view's ruler are in their spans' order, if they fit side by side" (
  rightward: Across,
  upward: Across,
  angle: Angle,
  spare: Spare,
  slid: Spare,
  width: Width,
) {
  model = tight_model(rightward, upward, angle, spare, slid) else return
  picture = Picture(top_scene(model), from_top, vec2(F64(width), 215.0))
  row = picture.labels.filter(label => label.ink == :ruler)
  if row.sum(label => label.width + 3.0) > F64(width) { return }
  for i in 1..row.size { expect row[i - 1].center.x < row[i].center.x }
}

test "a small offset's label doesn't take the ruler's place" {
  model = tight_model(-9, 59, 90.00, 30, 0) else panic("the elbow was rejected")
  picture = Picture(top_scene(model), from_top, vec2(280.0, 215.0))
  for label in picture.labels.filter(it => it.ink == :ruler) {
    expect gap_to(label, label.anchor) <= label_height
  }
}

// The job is for 45° elbows, and a slide of `slid`.
fn model_around(obstacles: [Obstacle], offset: Offset, room: Length, slid: Int) -> Model? {
  zones = obstacles.map(obstacle => Zone { obstacle, clearance: 10, diameter: 32 })
  elbow = Elbow { angle: 45.00, socket: 22, center_to_mouth: 30 }
  :offered(found) = judge(Job { offset, room, end_socket: 22, zones }, elbow) else return none
  Model(found.with_first_cut(slid))
}

test "a face is drawn where it is against the fittings, even if the straight pieces are shortened" (
  room: Length,
  slid: Length,
  distance: Length,
) {
  model = model_around([], Offset { sideways: 200, vertical: 150 }, room, slid) else return
  first = model.route.first.center_to_center
  for (at, drawn) in [
    (0, 0.0), (22, 22.0), (first - 30, model.first.x - 30.0), (first, model.first.x),
    (first + 100, model.first.x + 100.0), (first + 280, model.second.x + 30.0),
    (room - 22, model.b.x - 22.0), (room + 40, model.b.x + 40.0),
  ] {
    expect model.drawn_distance(at).is_near(drawn, 1e-6)
  }

  expect model.drawn_distance(distance) < model.drawn_distance(distance + 1)
}

// A box that's beside the job, or anywhere out to the limit.
data BoxAnywhere {
  near: Spare,
  left: Across,
  bottom: Across,
  size: Spare,
  is_open: [Bool; 5],
  is_far: Bool,
  letters: u8,
}

fn BoxAnywhere.obstacle(self, number: Int) -> Obstacle {
  scale = if @is_far { 16 } else { 1 }
  faces = List.filled_by(3, axis => {
    low = [@near, @left, @bottom][axis] * scale
    Faces {
      low: if axis > 0 and @is_open[axis + 2] { none } else { low },
      high: if @is_open[axis] { none } else { low + @size * scale },
    }
  })

  Obstacle {
    name: "{number}{"x".repeat(@letters / 4)}",
    along: faces[0],
    rightward: faces[1],
    upward: faces[2],
  }
}

fn points_in(text: Str) -> List<Vec2<F64>> {
  numbers = text.replace(",", " ").split(' ').list().filter_map(word => word.to_float())
  List.filled_by(numbers.size / 2, i => vec2(numbers[2 * i], numbers[2 * i + 1]))
}

// From one end of the pipe to the other, in pixels.
fn drawn_size(picture: Picture) -> F64 {
  points = picture.tubes.flat_map(tube => points_in(tube.spine))
  var (low, high) = (points[0], points[0])
  for point in points { (low, high) = (low.min(point), high.max(point)) }
  (high - low).length()
}

test "any obstacle is drawn in the frame and named, and the pipe is neither covered nor shrunk far" (
  rightward: Across,
  upward: Across,
  room: Length,
  slid: Length,
  boxes: [BoxAnywhere; 6],
  width: Width,
) {
  set_time_limit(120s)
  offset = offset_to(rightward, upward)
  var obstacles = List<Obstacle>()
  for i, box in boxes {
    obstacle = box.obstacle(i)
    if model_around(obstacles + [obstacle], offset, room, slid) is not none {
      obstacles.push(obstacle)
    }
  }

  model = model_around(obstacles, offset, room, slid) else return
  for (scene, camera) in [
    (top_scene(model), from_top),
    (side_scene(model), from_side),
    (corner_scene(model), from_corner(offset)),
  ] {
    frame = vec2(F64(width), 215.0 + extra_height(scene))
    picture = Picture(scene, camera, frame)
    expect picture.blocks.size == obstacles.size
    for point in picture.blocks.flat_map(panes => panes.flat_map(pane => points_in(pane.points))) {
      expect 0.0 <= point.x <= frame.x and 0.0 <= point.y <= frame.y
    }

    named = picture.labels.filter(label => label.ink == :obstacle)
    expect named.map(label => label.text[0]) == obstacles.map(obstacle => obstacle.name[0])
    for i, label in picture.labels {
      expect label.width / 2.0 <= label.center.x <= frame.x - label.width / 2.0
      expect label_height / 2.0 <= label.center.y <= picture.height(frame) - label_height / 2.0
      expect i < 5 or not is_on_pipe(label, picture)
      expect not picture.labels[..i].any(other => other.overlaps(label))
    }

    alone = Picture(Scene { ..scene, blocks: [], labels: [] }, camera, vec2(frame.x, 215.0))
    expect drawn_size(picture) >= 0.4 * drawn_size(alone)
  }
}

expect short_name("The far wall of the upstairs kitchen") == "The far wall of… kitchen"
expect short_name("ج".repeat(24)) == "ج".repeat(24)

test "names that don't fit in the frame go below it, and not on the pipe or each other" {
  ledge = Obstacle {
    name: "Ledge",
    along: Faces { low: 300 },
    rightward: Faces {},
    upward: Faces { high: -90 },
  }

  obstacles = List.filled_by(30, i => Obstacle { ..ledge, name: "The ledge with number {i}" })
  model = model_around(obstacles, Offset { sideways: 200, vertical: 150 }, 700, 217)
    else panic("the elbow was rejected")
  frame = vec2(280.0, 285.0)
  picture = Picture(side_scene(model), from_side, frame)
  expect picture.labels.size == 37 and picture.height(frame) > frame.y
  for i, label in picture.labels {
    expect i < 5 or not is_on_pipe(label, picture)
    expect not picture.labels[..i].any(other => other.overlaps(label))
    expect label.center.y + label_height / 2.0 <= picture.height(frame)
  }
}
