// Flat shapes as a student sees them among the choices. All are equally wide, so that size is no
// clue. They're kept on a grid of whole numbers, where comparing them involves no rounding error.
import vectors { vec2 }
import ./flat { Point }

// The grid steps between an outline's two farthest corners. This is about 24 mm on the page.
pub const width = 1000

const shortest_side = 160
const least_bulge = 60  // How far a corner has to stand out from the line between its neighbors.

// Two outlines look alike unless some distance between corners differs by more than this.
const tolerance = 150

type Coordinate = Int where -width <= it <= width
pub data Corner { x: Coordinate, y: Coordinate }

pub type Outline { pub readonly corners: List<Corner> }
  claim @corners.size >= 3
  // Every side is long enough to see, and so is the turn at every corner.
  claim every at in 0..@corners.size {
    is_plain_to_see(
      @corners[at],
      @corners[(at + 1) % @corners.size],
      @corners[(at + 2) % @corners.size],
    )
  }

// The side from `a` to `b` is at least 16% of the width, and `b` stands out by 6% of it, to the
// right of the line from `a` to `c`. Claims state their own limits, so that lowering one of the
// constants above is noticed.
spec fn is_plain_to_see(a: Corner, b: Corner, c: Corner) -> Bool {
  double_area = a.x * (b.y - c.y) + b.x * (c.y - a.y) + c.x * (a.y - b.y)
  100 * distance(a, b) >= 16 * width and 100 * double_area >= 6 * width * distance(a, c)
}

// Scales a counterclockwise polygon to the standard width, and stands it on a side that's chosen
// from its shape alone, so that the way it's turned is no clue either. Returns none if it would be
// hard to read.
pub fn Outline.of(polygon: [Point]) -> Outline? {
  claim if result is some(outline) { outline.corners.size == polygon.size }

  count = polygon.size
  if count < 3 { return none }
  corners = try on_grid(polygon)
  for at in 0..count {
    if not is_readable(corners[at], corners[(at + 1) % count], corners[(at + 2) % count]) {
      return none
    }
  }

  Outline { corners }
}

// Returns none if the polygon has no extent.
fn on_grid(polygon: [Point]) -> List<Corner>? {
  claim if result is some(corners) { corners.size == polygon.size }

  // A tall isosceles triangle would pass for a scalene one if it lay on its longest side.
  (start, end) = try flat.sides(polygon)
    .max_by(((from, to)) => { (is_symmetric_on(polygon, from, to), (to - from).length()) })

  along = try (end - start).normalize()
  scale = F64(width) / flat.diameter(polygon)
  polygon.map(point => {
    placed = vec2(along.dot(point - start), along.cross(point - start)) * scale
    Corner { x: nearest_step(placed.x), y: nearest_step(placed.y) }
  })
}

// Checks whether the polygon would be its own mirror image if it stood on this side.
fn is_symmetric_on(polygon: [Point], from: Point, to: Point) -> Bool {
  along = (to - from).normalize_or_zero()
  polygon.all(point => {
    mirrored = point - along * (2.0 * along.dot(point - from.mix(to, 0.5)))
    polygon.any(other => (other - mirrored).length() < flat.rounding)
  })
}

fn nearest_step(length: F64) -> Coordinate {
  length.round().to_int(-width, width) else panic("no corner is farther off than the width")
}

// Checks the side from `a` to `b`, and the left turn at `b`.
fn is_readable(a: Corner, b: Corner, c: Corner) -> Bool {
  claim result == is_plain_to_see(a, b, c)

  double_area = (b.x - a.x) * (c.y - b.y) - (b.y - a.y) * (c.x - b.x)
  distance(a, b) >= shortest_side and double_area >= least_bulge * distance(a, c)
}

fn distance(a: Corner, b: Corner) -> Int {
  // The claims about shapes are stated with this, so it has to be the real distance, rounded down.
  spec squared = (b.x - a.x) * (b.x - a.x) + (b.y - a.y) * (b.y - a.y)
  claim result >= 0 and result * result <= squared < (result + 1) * (result + 1)

  ((a.x - b.x) * (a.x - b.x) + (a.y - b.y) * (a.y - b.y)).isqrt()
}

pub fn Outline.points(self) -> List<Point> {
  @corners.map(corner => vec2(F64(corner.x), F64(corner.y)))
}

// Two polygons have the same shape if their corners can be paired off, from any start and in
// either direction, so that all their distances agree. Turning or flipping changes no distance.
pub spec fn same_shape(a: Outline, b: Outline) -> Bool {
  a.corners.size == b.corners.size and any start in 0..a.corners.size {
    agree(a.corners, b.corners, start, 1) or agree(a.corners, b.corners, start, -1)
  }
}

spec fn agree(a: [Corner], b: [Corner], start: Int, step: Int) -> Bool {
  a.size == b.size and every i in 0..a.size {
    every j in 0..a.size {
      are_close(
        distance(a[i], a[j]),
        distance(b[(start + step * i).floor_mod(b.size)], b[(start + step * j).floor_mod(b.size)]),
      )
    }
  }
}

// Two lengths pass for the same if they're within 15% of the width.
spec fn are_close(a: Int, b: Int) -> Bool { 100 * (a - b).abs() <= 15 * width }

pub proof fn has_its_own_shape(outline: Outline) {
  claim same_shape(outline, outline)

  prove agree(outline.corners, outline.corners, 0, 1)
}

// This checks the definition above: a mirror image never counts as another shape. Its corners are
// listed backward, so that they still run counterclockwise.
pub proof fn a_flip_keeps_the_shape(outline: Outline, flipped: Outline) {
  require flipped.corners.size == outline.corners.size
  require every at, corner in outline.corners {
    flipped.corners[outline.corners.size - 1 - at] == Corner { x: -corner.x, y: corner.y }
  }

  claim same_shape(outline, flipped)

  prove agree(outline.corners, flipped.corners, outline.corners.size - 1, -1)
}

pub fn Outline.looks_like(self, other: Outline) -> Bool {
  claim result == same_shape(self, other)

  if @corners.size != other.corners.size { return false }
  for start in 0..@corners.size {
    if fits(@corners, other.corners, start, 1) or fits(@corners, other.corners, start, -1) {
      return true
    }
  }

  false
}

// Compares `a` with `b`, which is read from `start`, forward or backward.
fn fits(a: [Corner], b: [Corner], start: Size, step: Int) -> Bool {
  require a.size == b.size, step == 1 or step == -1
  claim result == agree(a, b, start, step)

  for i in 0..a.size {
    for j in 0..a.size {
      paired =
        distance(b[(start + step * i).floor_mod(b.size)], b[(start + step * j).floor_mod(b.size)])
      if (distance(a[i], a[j]) - paired).abs() > tolerance { return false }
    }
  }

  true
}
