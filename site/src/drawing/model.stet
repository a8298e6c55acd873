// Puts a route together in space.
import vectors { vec3 }
import ../route { Route }
import ./camera { Point }
import ./scene { Material, Solid, Triangle }

// `first` and `second` are the centers of the elbows, and `radius` is the pipe's.
pub data Model { route: Route, a: Point, first: Point, second: Point, b: Point, radius: F64 }

pub fn Model.new(route: Route) -> Model {
  offset = route.job.offset
  first = vec3(drawn_length(route, route.first.center_to_center), 0.0, 0.0)
  second = first + vec3(F64(route.advance), F64(offset.upward()), F64(offset.rightward()))
  b = second + along(drawn_length(route, route.last.center_to_center))

  // The pipe's width is guessed from its socket, and is kept from hiding a small offset's
  // triangles.
  var radius = min(0.7 * F64(route.elbow.socket), 0.08 * F64(route.middle.center_to_center))

  // A guess that was too wide could seem to hit an obstacle.
  if route.job.zones.first() is some(zone) { radius = min(radius, F64(zone.diameter) / 2.0) }
  Model { route, a: along(0.0), first, second, b, radius }
}

pub fn along(distance: F64) -> Point { vec3(distance, 0.0, 0.0) }

// In a long room the offset would be a speck, so the bare parts of the straight pieces are shrunk.
pub fn is_shortened(route: Route) -> Bool { bare_length(route) > most_bare_length(route) }

fn bare_length(route: Route) -> Int { route.job.room - route.advance - 2 * covered_length(route) }
fn most_bare_length(route: Route) -> Int { 2 * route.middle.center_to_center }

// How much of a straight piece's center line is inside its fittings.
fn covered_length(route: Route) -> Int { route.elbow.center_to_mouth + route.job.end_socket }

fn drawn_length(route: Route, center_to_center: Int) -> F64 {
  if not is_shortened(route) { return F64(center_to_center) }
  covered = covered_length(route)
  F64(covered)
    + F64((center_to_center - covered) * most_bare_length(route)) / F64(bare_length(route))
}

// How far from A to draw something that's `distance` along the run. It loses its share of whatever
// bare pipe is shrunk before it, so it stays where it is against the fittings.
pub fn Model.drawn_distance(self, distance: Int) -> F64 {
  route = @route
  if not is_shortened(route) { return F64(distance) }
  (first, last) = (route.first.center_to_center, route.last.center_to_center)
  covered = covered_length(route)
  last_starts = first + route.advance + route.elbow.center_to_mouth
  bare = (distance - route.job.end_socket).clamp(0, first - covered)
    + (distance - last_starts).clamp(0, last - covered)
  F64(distance - bare) + F64(bare * most_bare_length(route)) / F64(bare_length(route))
}

// Only what shows is modeled, so each pipe stops at the mouth of its socket.
pub fn Model.solids(self) -> List<Solid> {
  mouth = F64(@route.elbow.center_to_mouth)
  (run, diagonal) = (along(mouth), (@second - @first).normalize_or_zero() * mouth)
  (coupling, stub) = (along(F64(@route.job.end_socket)), along(@stub_length()))

  var solids: List<Solid> = [
    @solid(:existing, [@a - stub, @a - coupling]),
    @solid(:pipe, [@a + coupling, @first - run]),
    @solid(:fitting, [@first - run, @first, @first + diagonal]),
    @solid(:pipe, [@first + diagonal, @second - diagonal]),
    @solid(:fitting, [@second - diagonal, @second, @second + run]),
    @solid(:pipe, [@second + run, @b - coupling]),
    @solid(:existing, [@b + coupling, @b + stub]),
  ]
  if @route.job.end_socket > 0 {
    for end in [@a, @b] {
      solids.push(@solid(:fitting, [end - coupling, end + coupling]))
    }
  }

  solids
}

// How much of the pipes that are already there is drawn.
pub fn Model.stub_length(self) -> F64 { F64(@route.job.end_socket) + 0.1 * (@b - @a).length() }

fn Model.solid(self, material: Material, spine: [Point]) -> Solid {
  Solid { material, spine, radius: if material == :fitting { 1.32 * @radius } else { @radius } }
}

// The edges of the box that has A and B at opposite corners.
pub fn Model.box(self) -> List<List<Point>> {
  rim = [@a, vec3(0.0, @b.y, 0.0), vec3(0.0, @b.y, @b.z), vec3(0.0, 0.0, @b.z), @a]
  var edges: List<List<Point>> = [rim, rim.map(corner => corner + along(@b.x))]
  for corner in rim[..4] { edges.push([corner, corner + along(@b.x)]) }
  edges
}

// This triangle stands across the run at the first elbow. It starts at its lower end, so that its
// sideways leg is along the bottom.
pub fn Model.across_triangle(self) -> Triangle {
  opposite = @opposite_first()
  (start, end) = if opposite.y < @first.y { (opposite, @first) } else { (@first, opposite) }
  Triangle { ink: :across, start, corner: vec3(end.x, start.y, end.z), end }
}

// The point that's `reach` across the run from the first elbow, once that's been turned from the
// top toward B's side by so many degrees.
pub fn Model.turned_to(self, degrees: F64, reach: F64) -> Point {
  turn = (if @route.job.offset.is_left { -degrees } else { degrees }).to_radians()
  @first + vec3(0.0, turn.cos(), turn.sin()) * reach
}

pub fn Model.along_triangle(self) -> Triangle {
  Triangle { ink: :along, start: @first, corner: @opposite_first(), end: @second }
}

// The point on B's center line that's straight across from the first elbow.
pub fn Model.opposite_first(self) -> Point { vec3(@first.x, @second.y, @second.z) }
