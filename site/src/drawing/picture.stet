// Flattens a scene into shapes that fit a frame of pixels.
import vectors { Vec2, vec2, vec3 }
import ./camera { Camera, Point }
import ./scene { Scene, Solid }
import ./tube { Tube, points_text }

const margin = 26.0
const thinnest_radius = 2.5

// The tubes are in the order to paint them, from the back to the front.
pub data Picture { guides: List<Text>, tubes: List<Tube> }

pub fn Picture.new(scene: Scene, camera: Camera, frame: Vec2<F64>) -> Picture {
  lens = Lens(scene, camera, frame)
  solids =
    scene.solids.map(solid => lens.solid(solid)).sorted_by(solid => depth(solid).ordered_bits())

  Picture {
    guides: scene.guides.map(line => lens.outline(line)),
    tubes: solids.map(solid => Tube(solid)),
  }
}

// An elbow goes by its center, so it's behind just those pipes that leave it toward the viewer.
fn depth(solid: Solid) -> F64 {
  solid.spine[(solid.spine.size - 1) / 2].z + solid.spine[solid.spine.size / 2].z
}

// A camera, with the scale and the shift that put all of a scene in the middle of its frame.
type Lens { camera: Camera, scale: F64, shift: Vec2<F64> }

fn Lens.new(scene: Scene, camera: Camera, frame: Vec2<F64>) -> Lens {
  var low = vec2(F64.infinity(), F64.infinity()), high = vec2(-F64.infinity(), -F64.infinity())
  for (point, radius) in extremes(scene) {
    low = low.min(camera.see(point).xy() - vec2(radius, radius))
    high = high.max(camera.see(point).xy() + vec2(radius, radius))
  }

  size = (high - low).max(vec2(1e-3, 1e-3))
  scale = min((frame.x - 2.0 * margin) / size.x, (frame.y - 2.0 * margin) / size.y)
  Lens { camera, scale, shift: (frame - (low + high) * scale) / 2.0 }
}

// The points that have to be in the frame, each with the room that it needs around it.
fn extremes(scene: Scene) -> List<(Point, F64)> {
  scene.solids.flat_map(solid => solid.spine.map(point => (point, solid.radius)))
    + scene.guides.flat_map(line => line.map(point => (point, 0.0)))
}

fn Lens.place(self, point: Point) -> Point {
  @camera.see(point) * @scale + vec3(@shift.x, @shift.y, 0.0)
}

fn Lens.outline(self, points: [Point]) -> Text {
  points_text(points.map(point => @place(point).xy()))
}

fn Lens.solid(self, solid: Solid) -> Solid {
  spine = solid.spine.map(point => @place(point))
  Solid { ..solid, spine, radius: max(solid.radius * @scale, thinnest_radius) }
}
