// What a drawing has in it, in millimeters and in three dimensions.
import ./camera { Point }

pub type Material = existing | pipe | fitting

// A round tube that follows the points of its spine.
pub data Solid { material: Material, spine: List<Point>, radius: F64 }

// A side that isn't one of the obstacle's faces is only where the drawing cuts it off.
pub data Side { corners: List<Point>, is_face: Bool }

// Obstacles take turns at a few colors, so that where they overlap each name shows whose it is.
pub fn hue_of(position: Int) -> Int { position % 4 }

// As much of an obstacle as is drawn, which has `low` and `high` at opposite corners.
pub data Block { low: Point, high: Point, sides: List<Side> }

// The first two are the colors of the triangles across and along the run.
pub type Ink = across | along | ruler | piece | end | obstacle

// The right angle is at `corner`.
pub data Triangle { ink: Ink, start: Point, corner: Point, end: Point }

pub fn Triangle.points(self) -> List<Point> { [@start, @corner, @end] }
pub fn Triangle.center(self) -> Point { (@start + @corner + @end) / 3.0 }

// A label names the line from `from` to `to`. It goes on that line, unless it has a point to keep
// away from. An obstacle's name has its block's `hue`.
pub data Label {
  text: Text,
  ink: Ink,
  from: Point,
  to: Point,
  away_from: Point? = none,
  hue: Int = 0,
}

pub data Scene {
  solids: List<Solid> = [],
  blocks: List<Block> = [],
  guides: List<List<Point>> = [],
  arrows: List<List<Point>> = [],
  triangles: List<Triangle> = [],
  labels: List<Label> = [],
}

// Measures along the run, on a line through `level`.
pub fn Scene.measure(edit self, text: Str, from: Point, to: Point, level: Point) {
  (start, end) = (Point { ..level, x: from.x }, Point { ..level, x: to.x })
  @guides.push([from, start, end, to])
  @labels.push(Label { text, ink: :ruler, from: start, to: end })
}
