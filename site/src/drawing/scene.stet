// What a drawing has in it, in millimeters and in three dimensions.
import ./camera { Point }

pub type Material = existing | pipe | fitting

// A round tube that follows the points of its spine.
pub data Solid { material: Material, spine: List<Point>, radius: F64 }

// A side that isn't one of the obstacle's faces is only where the drawing cuts it off.
pub data Side { corners: List<Point>, is_face: Bool }

// Obstacles take turns at a few colors, so that where they overlap each name shows whose it is.
pub fn hue_of(position: Int) -> Int { position % 4 }

// As much of an obstacle as is drawn, which has `low` and `high` at opposite corners.
pub data Block { low: Point, high: Point, sides: List<Side> }

// The first two are the colors of the triangles across and along the run.
pub type Ink = across | along | ruler | piece | end | obstacle

// The right angle is at `corner`.
pub data Triangle { ink: Ink, start: Point, corner: Point, end: Point }

pub fn Triangle.points(self) -> List<Point> { [@start, @corner, @end] }
pub fn Triangle.center(self) -> Point { (@start + @corner + @end) / 3.0 }

// A label's kind decides where it goes. A `mark` is A, B or a piece's number. A `triangle` label is
// for one of its sides or angles, and keeps away from a point on the inside.
//
// Labels are placed in order of `turn`. A ruler's keeps to its own column, or it would slide onto
// the next span, and having so little choice it goes ahead of a triangle's.
pub table LabelKind       | turn: Int | may_cover_pipe: Bool | may_move_level: Bool {
  mark                    | 0         | true                 | false
  ruler                   | 0         | false                | false
  triangle(inside: Point) | 1         | false                | true
  obstacle                | 2         | false                | true
}

// A label names the line from `from` to `to`. Its `ink` and `hue` only color it, and an obstacle's
// name has its block's hue.
pub data Label { text: Text, kind: LabelKind, ink: Ink, from: Point, to: Point, hue: Int = 0 }

pub data Scene {
  solids: List<Solid> = [],
  blocks: List<Block> = [],
  guides: List<List<Point>> = [],
  arrows: List<List<Point>> = [],
  triangles: List<Triangle> = [],
  labels: List<Label> = [],
}

// Measures along the run, on a line through `level`.
pub fn Scene.measure(edit self, text: Str, from: Point, to: Point, level: Point) {
  (start, end) = (Point { ..level, x: from.x }, Point { ..level, x: to.x })
  @guides.push([from, start, end, to])
  @labels.push(Label { text, kind: :ruler, ink: :ruler, from: start, to: end })
}
