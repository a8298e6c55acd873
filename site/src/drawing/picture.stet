// Flattens a scene into shapes that fit a frame of pixels.
import vectors { Vec2, vec2, vec3 }
import ./camera { Camera, Point }
import ./labels { Patch, Placed, label_height, patches_along, place_labels }
import ./scene { Block, Ink, Label, Scene, Solid, Triangle }
import ./tube { Tube, points_text }

const margin = 26.0
const thinnest_radius = 2.5

// A label could hide a block that's fewer pixels than this from corner to corner.
const small_block = 120.0

// How much taller a frame has to be for a scene's obstacles, which reach beyond the pipe.
pub fn extra_height(scene: Scene) -> F64 {
  if scene.blocks.is_empty() { 0.0 } else { 40.0 }
}

// `right_angle` is the small square that marks one.
pub data FlatTriangle { ink: Ink, points: Text, right_angle: Text }

// One side of a block, which may be one of its obstacle's faces.
pub data Pane { points: Text, is_face: Bool }

// The tubes are in the order to paint them, from the back to the front. The blocks go behind them
// all, so that none hides the pipe.
pub data Picture {
  blocks: List<List<Pane>>,
  guides: List<Text>,
  arrows: List<Text>,
  triangles: List<FlatTriangle>,
  tubes: List<Tube>,
  labels: List<Placed>,
}

pub fn Picture.new(scene: Scene, camera: Camera, frame: Vec2<F64>) -> Picture {
  lens = Lens(scene, camera, frame)
  solids =
    scene.solids.map(solid => lens.solid(solid)).sorted_by(solid => depth(solid).ordered_bits())
  keep_off = solids.flat_map(patches_on)
    + scene.blocks.flat_map(block => lens.patches_if_small(block))
    + scene.arrows.flat_map(line => line.map(point => Patch {
      center: lens.place(point).xy(),
      radius: 1.0,
    }))

  Picture {
    blocks: scene.blocks.map(block => lens.panes(block)),
    guides: scene.guides.map(line => lens.outline(line)),
    arrows: scene.arrows.map(line => lens.outline(line)),
    triangles: scene.triangles.map(triangle => lens.triangle(triangle)),
    tubes: solids.map(solid => Tube(solid)),
    labels: place_labels(scene.labels.map(label => lens.label(label)), keep_off, frame),
  }
}

// It's more than the frame's if any names had to go below that.
pub fn Picture.height(self, frame: Vec2<F64>) -> F64 {
  var height = frame.y
  for label in @labels {
    height = max(height, label.center.y + label_height / 2.0 + 1.0)
  }

  height.round()
}

// An elbow goes by its center, so it's behind just those pipes that leave it toward the viewer.
fn depth(solid: Solid) -> F64 {
  solid.spine[(solid.spine.size - 1) / 2].z + solid.spine[solid.spine.size / 2].z
}

fn patches_on(solid: Solid) -> List<Patch> {
  var patches = List<Patch>()
  for i in 1..solid.spine.size {
    patches += patches_along(solid.spine[i - 1].xy(), solid.spine[i].xy(), solid.radius)
  }

  patches
}

// A camera, with the scale and the shift that put all of a scene in the middle of its frame.
type Lens { camera: Camera, scale: F64, shift: Vec2<F64> }

fn Lens.new(scene: Scene, camera: Camera, frame: Vec2<F64>) -> Lens {
  var low = vec2(F64.infinity(), F64.infinity()), high = vec2(-F64.infinity(), -F64.infinity())
  for (point, radius) in extremes(scene) {
    low = low.min(camera.see(point).xy() - vec2(radius, radius))
    high = high.max(camera.see(point).xy() + vec2(radius, radius))
  }

  size = (high - low).max(vec2(1e-3, 1e-3))
  scale = min((frame.x - 2.0 * margin) / size.x, (frame.y - 2.0 * margin) / size.y)
  Lens { camera, scale, shift: (frame - (low + high) * scale) / 2.0 }
}

// The points that have to be in the frame, each with the room that it needs around it.
fn extremes(scene: Scene) -> List<(Point, F64)> {
  scene.solids.flat_map(solid => solid.spine.map(point => (point, solid.radius)))
    + scene.blocks.flat_map(
      block => block.sides.flat_map(side => side.corners.map(point => (point, 0.0)))
    )
    + (scene.guides + scene.arrows).flat_map(line => line.map(point => (point, 0.0)))
    + scene.triangles.flat_map(triangle => triangle.points().map(point => (point, 0.0)))
}

fn Lens.place(self, point: Point) -> Point {
  @camera.see(point) * @scale + vec3(@shift.x, @shift.y, 0.0)
}

fn Lens.outline(self, points: [Point]) -> Text {
  points_text(points.map(point => @place(point).xy()))
}

fn Lens.panes(self, block: Block) -> List<Pane> {
  block.sides.map(side => Pane { points: @outline(side.corners), is_face: side.is_face })
}

fn Lens.patches_if_small(self, block: Block) -> List<Patch> {
  (from, to) = (@place(block.low).xy(), @place(block.high).xy())
  if (to - from).length() < small_block { patches_along(from, to, 4.0) } else { [] }
}

fn Lens.solid(self, solid: Solid) -> Solid {
  spine = solid.spine.map(point => @place(point))
  Solid { ..solid, spine, radius: max(solid.radius * @scale, thinnest_radius) }
}

fn Lens.triangle(self, triangle: Triangle) -> FlatTriangle {
  corner = triangle.corner
  (back, on) = (triangle.start - corner, triangle.end - corner)
  size = min(14.0 / @scale, 0.4 * min(back.length(), on.length()))
  (one, other) = (back.normalize_or_zero() * size, on.normalize_or_zero() * size)
  right_angle = @outline([corner + one, corner + one + other, corner + other])
  FlatTriangle { ink: triangle.ink, points: @outline(triangle.points()), right_angle }
}

fn Lens.label(self, label: Label) -> Label {
  kind = if label.kind is :triangle(inside) { :triangle(@place(inside)) } else { label.kind }
  Label { ..label, kind, from: @place(label.from), to: @place(label.to) }
}
