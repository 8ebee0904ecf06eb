// Cutting planes.
import vectors { vec2, vec3 }
import ./flat { Point }
import ./solids { Vector }

// Degrees from level, so 90 is upright.
pub type Tilt = Int where 0 <= it <= 90

// `across` and `up` are perpendicular unit vectors in the plane, and `across` is level.
pub type Plane {
  pub readonly tilt: Tilt,
  pub readonly normal: Vector,
  offset: F64,
  across: Vector,
  up: Vector,
}

// The normal leans toward `heading`, in degrees counterclockwise from the front (the -y axis).
// `offset` is how far the plane is from the origin along its normal.
pub fn Plane.new(tilt: Tilt, heading: Int, offset: F64) -> Plane {
  lean = F64(tilt).to_radians()
  turn = F64(heading).to_radians()
  normal = vec3(lean.sin() * turn.sin(), -lean.sin() * turn.cos(), lean.cos())
  across = vec3(turn.cos(), turn.sin(), 0.0)
  Plane { tilt, normal, offset, across, up: normal.cross(across) }
}

// Returns the point's distance from the plane, which is positive on the normal's side.
pub fn Plane.height(self, point: Vector) -> F64 { @normal.dot(point) - @offset }

// Returns where the point appears to someone who looks straight down on the plane.
pub fn Plane.flatten(self, point: Vector) -> Point { vec2(@across.dot(point), @up.dot(point)) }

// Returns the point of the plane that flattens to this one.
pub fn Plane.lift(self, point: Point) -> Vector {
  @normal * @offset + @across * point.x + @up * point.y
}

test "lifting a point puts it on the plane" (tilt: Tilt, heading: u16) {
  plane = Plane(tilt, heading, 0.3)
  lifted = plane.lift(vec2(1.0, -2.0))
  expect plane.height(lifted).abs() < flat.rounding
  expect (plane.flatten(lifted) - vec2(1.0, -2.0)).length() < flat.rounding
}

test "a plane at tilt 0 is level, and one at 90 is upright" {
  point = vec3(1.0, 2.0, 3.0)
  expect Plane(0, 0, 0.5).height(point) == 2.5
  expect Plane(0, 0, 0.5).flatten(point) == vec2(1.0, 2.0)
  expect (Plane(90, 0, 0.0).flatten(point) - vec2(1.0, 3.0)).length() < flat.rounding
  expect (Plane(90, 90, 0.0).height(point) - 1.0).abs() < flat.rounding
}

// The claims about cuts are stated with `height`, so it has to be the real distance.
test "height is the distance from the plane" (tilt: Tilt, heading: u16, place: [i8; 3]) {
  plane = Plane(tilt, heading, 0.3)
  point = vec3(F64(place[0]), F64(place[1]), F64(place[2])) / 100.0
  nearest = plane.lift(plane.flatten(point))
  expect (plane.height(point).abs() - (point - nearest).length()).abs() < flat.rounding
}
