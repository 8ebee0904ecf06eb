// Convex solids, built from their corners. The z axis points up.
import vectors { Vec3, vec2, vec3 }
import ./flat { Point, rounding }

pub type Vector = Vec3<F64>

// The corners run counterclockwise as seen from outside, which is where the normal points.
pub data Face { corners: List<Vector>, normal: Vector }

pub type Solid { pub readonly corners: List<Vector>, pub readonly faces: List<Face> }

// Builds the convex solid with these corners. It's centered on the origin and scaled to a radius of
// 1, so that one set of tolerances suits every solid.
pub fn Solid.new(points: [Vector]) -> Solid {
  middle = center(points)
  radius = points.map(point => (point - middle).length()).max() else panic("a solid has corners")
  corners = points.map(point => (point - middle) / radius)

  var faces = List<Face>()
  for i, a in corners {
    for j, b in corners[..i] {
      for c in corners[..j] {
        face = face_through(corners, a, b, c) else continue
        if faces.all(known => known.normal.dot(face.normal) < 1.0 - rounding) { faces.push(face) }
      }
    }
  }

  Solid { corners, faces }
}

// Returns the face that has these three corners, or none if their plane passes through the solid.
fn face_through(corners: [Vector], a: Vector, b: Vector, c: Vector) -> Face? {
  either_way = try (b - a).cross(c - a).normalize()
  normal = if either_way.dot(a) > 0.0 { either_way } else { -either_way }
  if corners.any(corner => normal.dot(corner - a) > rounding) { return none }

  on_face = corners.filter(corner => normal.dot(corner - a) >= -rounding)
  order = flat.hull_indexes(seen_along(normal, on_face))
  Face { corners: order.map(index => on_face[index]), normal }
}

pub fn Face.edges(self) -> List<(Vector, Vector)> { flat.sides(@corners) }

// Returns the face's true shape.
pub fn Face.polygon(self) -> List<Point> { seen_along(@normal, @corners) }

fn seen_along(normal: Vector, points: [Vector]) -> List<Point> {
  across = normal.unit_perpendicular() else panic("a normal isn't zero")
  up = normal.cross(across)
  points.map(point => vec2(across.dot(point), up.dot(point)))
}

pub fn center(points: [Vector]) -> Vector {
  var total = vec3(0.0, 0.0, 0.0)
  for point in points { total += point }
  total / F64(points.size)
}
