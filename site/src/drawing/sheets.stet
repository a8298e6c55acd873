// Chooses what goes in each of the page's drawings.
import vectors { vec3 }
import ../angle { angle_text }
import ../words { say }
import ./blocks { Axis, block_of }
import ./camera { Point }
import ./model { Model, along }
import ./scene { Label, Scene, Triangle, hue_of }

// A name that's longer would cover much of a phone's drawing.
const longest_name = 24

pub fn corner_scene(model: Model) -> Scene {
  sides = across_labels(model) + along_labels(model, model.along_triangle())
  var scene = Scene {
    solids: model.solids(),
    guides: model.box(),
    triangles: triangles(model),
    labels: marks(model) + sides,
  }

  add_obstacles(edit scene, model, none)
  scene
}

// Below the route, a ruler shows how the room is shared out.
pub fn top_scene(model: Model) -> Scene {
  route = model.route
  level = vec3(0.0, 0.0, max(model.b.z, 0.0) + ruler_gap(model))
  var scene = flat_scene(model, sideways_label(model))
  scene.measure(say(:to_center_is(route.first.center_to_center)), model.a, model.first, level)
  if route.advance > 0 {
    scene.measure(say(:advance_is(route.advance)), model.first, model.second, level)
  }

  scene.measure(say(:to_center_is(route.last.center_to_center)), model.second, model.b, level)
  add_obstacles(edit scene, model, :upward)
  scene
}

pub fn side_scene(model: Model) -> Scene {
  level = vec3(0.0, min(model.b.y, 0.0) - ruler_gap(model), 0.0)
  var scene = flat_scene(model, vertical_label(model))
  scene.measure(say(:room_is(model.route.job.room)), model.a, model.b, level)
  add_obstacles(edit scene, model, :rightward)
  scene
}

// It's seen from A, where an arrow turns from straight up to face B.
pub fn across_scene(model: Model) -> Scene {
  (a, b) = (model.first, model.opposite_first())
  (roll, reach) = (model.route.job.offset.roll(), 0.35 * (b - a).length())
  arc = List.filled_by(25, step => model.turned_to(roll * F64(step) / 24.0, reach))

  // A small turn has a small head, so that it doesn't reach back past the top.
  head = min(10.0, roll / 2.0)
  barbs =
    [1.0 - head / 100.0, 1.0 + head / 100.0].map(out => model.turned_to(roll - head, out * reach))
  ends: List<Label> = [
    Label { text: "A", kind: :mark, ink: :end, from: a, to: a },
    Label { text: "B", kind: :mark, ink: :end, from: b, to: b },
  ]
  turn = Label {
    text: "{roll.to_fixed(1)}°",
    kind: :triangle(a),
    ink: :across,
    from: arc[12],
    to: arc[12],
  }

  Scene {
    guides: [[a, model.turned_to(0.0, 1.2 * reach)]],
    arrows: [arc + [barbs[0], arc[24], barbs[1]]],
    triangles: [model.across_triangle()],
    labels: ends + [turn] + across_labels(model),
  }
}

// The triangle along the run is stood upright, so that from the side it has its true shape.
pub fn along_scene(model: Model) -> Scene {
  route = model.route
  true_offset = route.job.offset.true_offset()
  corner = vec3(0.0, F64(true_offset), 0.0)
  (start, end) = (along(0.0), corner + along(F64(route.advance)))
  triangle = Triangle { ink: :along, start, corner, end }

  // The angle is no side's length, so it has a ruler's plain ink. It's placed as a ruler's label is
  // too, which gives it first choice of a place, in the column of its corner.
  bend = Label {
    text: "{angle_text(route.elbow.angle)}°",
    kind: :ruler,
    ink: :ruler,
    from: end,
    to: end,
  }

  shared =
    side(Triangle { ..triangle, ink: :across }, say(:true_offset_is(true_offset)), start, corner)
  Scene { triangles: [triangle], labels: [bend] + along_labels(model, triangle) + shared }
}

fn flat_scene(model: Model, offset: List<Label>) -> Scene {
  // The triangle across the run is seen edge on, so its label keeps clear of the other one.
  labels = marks(model) + offset.map(label => Label { ..label, kind: :triangle(model.second) })
  Scene { solids: model.solids(), triangles: triangles(model), labels }
}

fn add_obstacles(edit scene: Scene, model: Model, seen_along: Axis?) {
  for i, zone in model.route.job.zones {
    block = block_of(model, zone.obstacle, seen_along)
    scene.labels.push(Label {
      text: short_name(zone.obstacle.name),
      kind: :obstacle,
      ink: :obstacle,
      from: block.low,
      to: block.high,
      hue: hue_of(i),
    })

    scene.blocks.push(block)
  }
}

// The end is kept, since that's often where two names differ.
fn short_name(name: Str) -> Text {
  if name.char_count() <= longest_name { return name }
  var short = ""
  for i, letter in name.chars.list() {
    if i == longest_name - 9 { short.push_char('…') }
    if i < longest_name - 9 or i >= name.char_count() - 8 { short.push_char(letter) }
  }

  short
}

fn ruler_gap(model: Model) -> F64 { model.radius + 0.1 * model.b.length() }

fn triangles(model: Model) -> List<Triangle> { [model.along_triangle(), model.across_triangle()] }

// The pipes that are there already, and the pieces by their numbers in the cut list.
fn marks(model: Model) -> List<Label> {
  (before, after) = (model.a - along(model.stub_length()), model.b + along(model.stub_length()))
  [
    Label { text: "A", kind: :mark, ink: :end, from: before, to: before },
    Label { text: "B", kind: :mark, ink: :end, from: after, to: after },
    Label { text: "1", kind: :mark, ink: :piece, from: model.a, to: model.first },
    Label { text: "2", kind: :mark, ink: :piece, from: model.first, to: model.second },
    Label { text: "3", kind: :mark, ink: :piece, from: model.second, to: model.b },
  ]
}

fn across_labels(model: Model) -> List<Label> {
  triangle = model.across_triangle()
  true_offset = say(:true_offset_is(model.route.job.offset.true_offset()))
  sideways_label(model)
    + vertical_label(model)
    + side(triangle, true_offset, triangle.start, triangle.end)
}

fn sideways_label(model: Model) -> List<Label> {
  triangle = model.across_triangle()
  side(
    triangle,
    say(:sideways_is(model.route.job.offset.sideways)),
    triangle.start,
    triangle.corner,
  )
}

fn vertical_label(model: Model) -> List<Label> {
  (triangle, offset) = (model.across_triangle(), model.route.job.offset)
  text = say(if offset.is_down { :down_is(offset.vertical) } else { :up_is(offset.vertical) })
  side(triangle, text, triangle.corner, triangle.end)
}

fn along_labels(model: Model, triangle: Triangle) -> List<Label> {
  travel = say(:travel_is(model.route.middle.center_to_center))
  side(triangle, say(:advance_is(model.route.advance)), triangle.corner, triangle.end)
    + side(triangle, travel, triangle.start, triangle.end)
}

// A side that has no length gets no label.
fn side(triangle: Triangle, text: Str, from: Point, to: Point) -> List<Label> {
  if from == to { return [] }
  [Label { text, kind: :triangle(triangle.center()), ink: triangle.ink, from, to }]
}
