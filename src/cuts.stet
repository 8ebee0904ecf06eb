// Cuts a solid with a plane.
import ./flat { Point }
import ./outlines { Outline }
import ./planes { Plane }
import ./solids { Face, Solid, Vector }

// These are in units of the solid's radius.
const clearance = 0.07
const shortest_side = 0.18

pub type Rejection = grazes_a_corner | misses | unreadable

// The line along which the plane crosses one face.
pub data Side { face: Face, from: Vector, to: Vector }

// The sides run counterclockwise as seen from above the plane, and `outline` is their true shape.
pub type Cut {
  pub readonly solid: Solid,
  pub readonly plane: Plane,
  pub readonly sides: List<Side>,
  pub readonly outline: Outline,
}
  // The cut has one side for each face that it crosses, and so has the shape that's shown for it.
  claim @sides.size == @solid.faces.count(face => has_corners_on_both_sides(face, @plane))
  claim @outline.corners.size == @sides.size
  claim every side in @sides { has_corners_on_both_sides(side.face, @plane) }
  claim every face in @solid.faces {
    if has_corners_on_both_sides(face, @plane) {
      any side in @sides { identical(side.face, face) }
    }
  }
  // The plane grazes no corner, and leaves no short side. These are the README's figures, and not
  // the constants above, so that lowering one of those is noticed.
  claim every corner in @solid.corners { @plane.height(corner).abs() >= 0.07 }
  claim every side in @sides { (side.to - side.from).length() >= 0.18 }

spec fn has_corners_on_both_sides(face: Face, plane: Plane) -> Bool {
  (any corner in face.corners { plane.height(corner) > 0.0 })
    and (any corner in face.corners { plane.height(corner) < 0.0 })
}

pub fn Cut.new(solid: Solid, plane: Plane) -> Cut {
  claim if succeeds {
    identical(result.solid, solid) and identical(result.plane, plane)
  }

  if not solid.corners.all(corner => plane.height(corner).abs() >= clearance) {
    fail Rejection.grazes_a_corner
  }

  // Going around a convex polygon, the outward direction of its sides turns steadily.
  sides = solid.faces
    .filter(face => is_crossed(face, plane))
    .map(face => side_on(face, plane))
    .sorted_by(side => outward_angle(side, plane))
  if sides.is_empty() { fail Rejection.misses }
  if not sides.all(side => (side.to - side.from).length() >= shortest_side) {
    fail Rejection.unreadable
  }

  outline = Outline.of(sides.map(side => plane.flatten(side.from))) else fail Rejection.unreadable
  Cut { solid, plane, sides, outline }
}

pub fn Cut.corners(self) -> List<Vector> { @sides.map(side => side.from) }

// Returns the cut as it lies in its plane, at its real size.
pub fn Cut.polygon(self) -> List<Point> { @sides.map(side => @plane.flatten(side.from)) }

fn is_crossed(face: Face, plane: Plane) -> Bool {
  claim result == has_corners_on_both_sides(face, plane)

  face.corners.any(corner => plane.height(corner) > 0.0)
    and face.corners.any(corner => plane.height(corner) < 0.0)
}

fn side_on(face: Face, plane: Plane) -> Side {
  claim identical(result.face, face)

  var down: Vector? = none, up: Vector? = none
  for (a, b) in face.edges() {
    if plane.height(a) > 0.0 > plane.height(b) { down = crossing(plane, b, a) }
    if plane.height(a) < 0.0 < plane.height(b) { up = crossing(plane, a, b) }
  }

  (some(from), some(to)) = (down, up) else panic("a crossed face has an edge that goes each way")
  Side { face, from, to }
}

// Both of an edge's faces pass its ends in this order, so that they get exactly the same point.
pub fn crossing(plane: Plane, below: Vector, above: Vector) -> Vector {
  below.mix(above, plane.height(below) / (plane.height(below) - plane.height(above)))
}

fn outward_angle(side: Side, plane: Plane) -> F64 {
  outward = plane.flatten(side.face.normal)
  outward.y.atan2(outward.x)
}
