// Convex polygons in the plane. A polygon is the list of its corners, in order.
import math { tau }
import vectors { Vec2, vec2 }

pub type Point = Vec2<F64>

// Anything smaller than this is rounding error. The program's lengths are all close to 1.
pub const rounding = 1e-9

// Returns the positions in `points` of the corners of their convex hull, counterclockwise. Points
// that repeat a corner or lie along a side are left out.
pub fn hull_indexes(points: [Point]) -> List<Int> {
  // The point that's farthest from the origin is a corner, even if rounding has broken a tie.
  start = points.find_max_by(point => point.length()) else return []
  var corners: List<Int> = [start]
  for _ in points {
    next = next_corner(points, corners[corners.size - 1])
    if (points[next] - points[start]).length() <= rounding { return corners }
    corners.push(next)
  }

  panic("a hull has no more corners than it has points")
}

// Returns the farthest point that has all the others on its left, as seen from the corner `from`.
fn next_corner(points: [Point], from: Int) -> Int {
  var next = from
  for index, point in points {
    ahead = points[next] - points[from]
    offset = point - points[from]
    turn = ahead.cross(offset)
    if turn < -rounding or (turn <= rounding and offset.length() > ahead.length()) { next = index }
  }

  next
}

pub fn hull(points: [Point]) -> List<Point> { hull_indexes(points).map(index => points[index]) }

// Returns a regular polygon around the origin, with a level side at the bottom.
pub fn regular(sides: Size, radius: F64) -> List<Point> {
  List.filled_by(sides, index => {
    angle = tau * ((F64(index) + 0.5) / F64(sides) - 0.25)
    vec2(angle.cos(), angle.sin()) * radius
  })
}

// Returns each corner with the one that follows it.
pub fn sides<T: Copy>(polygon: [T]) -> List<(T, T)> {
  List.filled_by(polygon.size, at => (polygon[at], polygon[(at + 1) % polygon.size]))
}

// Returns the distance between the two farthest corners.
pub fn diameter(polygon: [Point]) -> F64 {
  var longest = 0.0
  for a in polygon {
    for b in polygon { longest = max(longest, (a - b).length()) }
  }

  longest
}

// Returns the middle and the size of the smallest upright rectangle around the points.
pub fn bounds(points: [Point]) -> (Point, Point) {
  require not points.is_empty()

  var low = points[0], high = points[0]
  for point in points {
    low = low.min(point)
    high = high.max(point)
  }

  ((low + high) / 2.0, high - low)
}

// Two counterclockwise convex polygons overlap unless a side of one has the other wholly outside.
pub fn overlap(a: [Point], b: [Point]) -> Bool { not shuts_out(a, b) and not shuts_out(b, a) }

fn shuts_out(polygon: [Point], points: [Point]) -> Bool {
  sides(polygon).any(((from, to)) => points.all(point => (to - from).cross(point - from) < 0.0))
}

test "squares overlap until they're a side's length apart" {
  square = regular(4, 1.0)
  expect overlap(square, square.map(corner => corner + vec2(1.4, 0.3)))
  expect not overlap(square, square.map(corner => corner + vec2(1.5, 0.3)))
}

test "a hull leaves out points that are inside, repeated or along a side" {
  square = [vec2(2.0, 2.0), vec2(0.0, 2.0), vec2(0.0, 0.0), vec2(2.0, 0.0)]
  extras = [vec2(1.0, 1.0), vec2(1.0, 2.0), vec2(2.0, 2.0), vec2(0.0, 0.5)]
  expect hull(extras[..] + square[..]) == square[..]
  expect hull([]).is_empty()
  expect hull([vec2(1.0, 1.0), vec2(1.0, 1.0)]).size == 1
}

test "a regular hexagon's sides are as long as its radius" {
  hexagon = regular(6, 2.0)
  at = each(0..6)
  expect ((hexagon[(at + 1) % 6] - hexagon[at]).length() - 2.0).abs() < rounding
  expect hull(hexagon).size == 6
}
