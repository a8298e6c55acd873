// Looks at the route from far away, so that parallel pipes stay parallel.
import vectors { Vec3, vec3 }
import ../offset { Offset }

// In space, x is along the run, y is up, and z is to the right of someone at A who faces B. On the
// screen, x is to the right, y is down, and z is toward the viewer.
pub type Point = Vec3<F64>

// With no `yaw`, the viewer is on the right of the run, and at 90° she's behind A. `pitch` is how
// far she looks down.
pub data Camera { yaw: F64, pitch: F64 }

pub const from_top = Camera { yaw: 0.0, pitch: 90.0 }
pub const from_side = Camera { yaw: 0.0, pitch: 0.0 }
pub const from_a = Camera { yaw: 90.0, pitch: 0.0 }

// The viewer is behind A, on the side that the route slopes down toward. From the other side she
// could be looking along that slope, and the route would seem to be straight.
pub fn from_corner(offset: Offset) -> Camera {
  is_on_left = offset.rightward() * offset.upward() > 0
  Camera { yaw: if is_on_left { 180.0 - 44.0 } else { 44.0 }, pitch: 26.0 }
}

// Turns the scene as if it were dragged to the right and downward, by that many degrees.
pub fn Camera.turned(self, right: F64, down: F64) -> Camera {
  Camera { yaw: (@yaw + right).floor_mod(360.0), pitch: (@pitch + down).clamp(-90.0, 90.0) }
}

pub fn Camera.see(self, point: Point) -> Point {
  (yaw, pitch) = (@yaw.to_radians(), @pitch.to_radians())
  across = point.x * yaw.cos() + point.z * yaw.sin()
  nearness = point.z * yaw.cos() - point.x * yaw.sin()
  vec3(
    across,
    nearness * pitch.sin() - point.y * pitch.cos(),
    nearness * pitch.cos() + point.y * pitch.sin(),
  )
}
