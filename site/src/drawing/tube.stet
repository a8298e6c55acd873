// Outlines a solid that has already been placed on the screen.
import vectors { Vec2, vec2 }
import ./camera { Point }
import ./scene { Material, Solid }

// `body` and `ends` are SVG paths, and `spine` is a list of points.
pub data Tube { material: Material, radius: F64, body: Text, ends: Text, spine: Text }

pub fn Tube.new(solid: Solid) -> Tube {
  (spine, radius) = (solid.spine, solid.radius)
  var body = "", ends = ""
  for i in 1..spine.size { body += cylinder(spine[i - 1], spine[i], radius) }
  for joint in spine[1..spine.size - 1] { body += cylinder(joint, joint, radius) }

  // An end shows only if it faces the viewer.
  for (end, inner) in [(spine[0], spine[1]), (spine[spine.size - 1], spine[spine.size - 2])] {
    if end.z > inner.z { ends += cylinder(end, end + (end - inner) * 1e-6, radius) }
  }

  Tube { material: solid.material, radius, body, ends, spine: points_text(spine.map(p => p.xy())) }
}

// The round ends are ellipses, which open up as the cylinder turns toward the viewer. One that has
// no length is drawn as a ball.
fn cylinder(from: Point, to: Point, radius: F64) -> Text {
  openness = (to - from).normalize().map(axis => axis.z.abs()) else 1.0
  heading = (to - from).xy().normalize() else vec2(1.0, 0.0)
  side = vec2(heading.y, -heading.x) * radius
  tilt = heading.y.atan2(heading.x).to_degrees()
  arc = "A{(radius * openness).to_fixed(2)} {radius.to_fixed(2)} {tilt.to_fixed(2)} 0 1"
  (start, end) = (from.xy(), to.xy())
  "M{point_text(start + side)}L{point_text(end + side)}{arc} {point_text(end - side)}"
    + "L{point_text(start - side)}{arc} {point_text(start + side)}Z"
}

pub fn points_text(points: [Vec2<F64>]) -> Text { points.map(point_text).join(" ") }

fn point_text(point: Vec2<F64>) -> Text { "{point.x.to_fixed(2)},{point.y.to_fixed(2)}" }
