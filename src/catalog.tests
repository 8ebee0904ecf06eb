import ./flat { rounding }
import ./names { polygon_name }
import ./samples { built, laid_flat }

// The textbook counts of corners, edges and faces.
table counts(kind: Kind) -> (Int, Int, Int) {
  :cube or :box or :frustum => (8, 12, 6)
  :triangular_prism         => (6, 9, 5)
  :pentagonal_prism         => (10, 15, 7)
  :hexagonal_prism          => (12, 18, 8)
  :tetrahedron              => (4, 6, 4)
  :square_pyramid           => (5, 8, 5)
  :pentagonal_pyramid       => (6, 10, 6)
  :hexagonal_pyramid        => (7, 12, 7)
  :house                    => (9, 16, 9)
  :octahedron               => (6, 12, 8)
  :bipyramid                => (5, 9, 6)
}

test "every solid is closed, and has the right corners, edges and faces" (seed: Int) {
  for kind in Kind.all {
    solid = built(kind, seed)
    edges = solid.faces.flat_map(face => face.edges())
    expect (solid.corners.size, edges.size / 2, solid.faces.size) == counts(kind)
    for (from, to) in edges { expect edges.count(edge => edge == (to, from)) == 1 }
  }
}

test "faces look outward, and their corners run counterclockwise" (kind: Kind, seed: Int) {
  solid = built(kind, seed)
  for face in solid.faces {
    [a, b, c, ..] = face.corners else panic("a face has three corners")
    expect (b - a).cross(c - b).dot(face.normal) > 0.0
    expect solid.corners.all(corner => face.normal.dot(corner - a) < rounding)
  }
}

test "the regular solids have equal edges" {
  solid = built(each(Kind.cube, Kind.tetrahedron, Kind.octahedron))
  lengths = solid.faces.flat_map(face => face.edges()).map(((from, to)) => (to - from).length())
  expect lengths.all(length => (length - lengths[0]).abs() < rounding)
}

// The faces that a student expects from the title, in alphabetical order.
table faces_promised_by(title: Str) -> Text {
  "cube"                     => "6 square"
  "rectangular prism"        => "6 rectangle"
  "triangular prism"         => "2 equilateral triangle, 3 rectangle"
  "pentagonal prism"         => "5 rectangle, 2 regular pentagon"
  "hexagonal prism"          => "6 rectangle, 2 regular hexagon"
  "regular tetrahedron"      => "4 equilateral triangle"
  "square pyramid"           => "4 isosceles triangle, 1 square"
  "pentagonal pyramid"       => "5 isosceles triangle, 1 regular pentagon"
  "hexagonal pyramid"        => "6 isosceles triangle, 1 regular hexagon"
  "square frustum"           => "2 square, 4 trapezoid"
  "cube with a pyramid roof" => "4 isosceles triangle, 5 square"
  "regular octahedron"       => "8 equilateral triangle"
  "triangular bipyramid"     => "6 isosceles triangle"
  else                       => "an unknown title"
}

test "every solid has the faces that its title promises" (seed: Int) {
  for kind in Kind.all {
    var tally = Map<Text, Int>()
    shapes = built(kind, seed).faces.map(face => polygon_name(laid_flat(face.corners)))
    for shape in shapes.sorted() { tally.increment(shape) }
    expect tally.map((shape, count) => "{count} {shape}").join(", ")
      == faces_promised_by(kind.title)
  }
}

// The limits on grazing and on short sides are shares of the radius only if this holds.
test "every solid is centered, and has a radius of 1" (seed: Int) {
  for kind in Kind.all {
    corners = built(kind, seed).corners
    radius = corners.map(corner => corner.length()).max() else panic("a solid has corners")
    expect solids.center(corners).length() < rounding and (radius - 1.0).abs() < rounding
  }
}
