// A slow model of the owner's rule for obstacles, which uses none of the page's geometry.
import ./obstacle { Obstacle }

// `first` is the distance from A to the first elbow's center.
pub fn hits(
  obstacle: Obstacle,
  clearance: Int,
  diameter: Int,
  first: Int,
  advance: Int,
  room: Int,
  rightward: Int,
  upward: Int,
) -> Bool {
  growth = clearance + diameter / 2 + diameter % 2
  faces = [obstacle.along, obstacle.rightward, obstacle.upward]
  low: List<Int> = faces.map(it => (it.low else -9_000_000) - growth)
  high: List<Int> = faces.map(it => (it.high else 9_000_000) + growth)
  stops = [
    [0, 0, 0],
    [first, 0, 0],
    [first + advance, rightward, upward],
    [room, rightward, upward],
  ]
  [1, 2, 3].any(i => not are_apart(stops[i - 1], stops[i], low, high))
}

// A line misses a box just when there's daylight between them as seen along one of the axes.
fn are_apart(from: [Int], to: [Int], low: [Int], high: [Int]) -> Bool {
  for i in 0..3 {
    if max(from[i], to[i]) <= low[i] or high[i] <= min(from[i], to[i]) { return true }
    j = (i + 1) % 3
    (run, rise) = (to[i] - from[i], to[j] - from[j])
    if run == 0 and rise == 0 { continue }
    corners = [(low[i], low[j]), (low[i], high[j]), (high[i], low[j]), (high[i], high[j])]
    sides = corners.map(((x, y)) => (x - from[i]) * rise - (y - from[j]) * run)
    if sides.all(side => side >= 0) or sides.all(side => side <= 0) { return true }
  }

  false
}
