import ./flat { rounding }

// The textbook counts of corners, edges and faces.
table counts(kind: Kind) -> (Int, Int, Int) {
  :cube or :box or :frustum => (8, 12, 6)
  :triangular_prism         => (6, 9, 5)
  :pentagonal_prism         => (10, 15, 7)
  :hexagonal_prism          => (12, 18, 8)
  :tetrahedron              => (4, 6, 4)
  :square_pyramid           => (5, 8, 5)
  :pentagonal_pyramid       => (6, 10, 6)
  :hexagonal_pyramid        => (7, 12, 7)
  :house                    => (9, 16, 9)
  :octahedron               => (6, 12, 8)
  :bipyramid                => (5, 9, 6)
}

fn built(kind: Kind, seed: Int) -> Solid {
  var rng = random.new(seed)
  kind.build(edit rng)
}

test "every solid is closed, and has the right corners, edges and faces" (seed: Int) {
  for kind in Kind.all {
    solid = built(kind, seed)
    edges = solid.faces.flat_map(face => face.edges())
    expect (solid.corners.size, edges.size / 2, solid.faces.size) == counts(kind)
    for (from, to) in edges { expect edges.count(edge => edge == (to, from)) == 1 }
  }
}

test "faces look outward, and their corners run counterclockwise" (kind: Kind, seed: Int) {
  solid = built(kind, seed)
  for face in solid.faces {
    [a, b, c, ..] = face.corners else panic("a face has three corners")
    expect (b - a).cross(c - b).dot(face.normal) > 0.0
    expect solid.corners.all(corner => face.normal.dot(corner - a) < rounding)
  }
}

test "the regular solids have equal edges" {
  solid = built(each(Kind.cube, Kind.tetrahedron, Kind.octahedron), 1)
  lengths = solid.faces.flat_map(face => face.edges()).map(((from, to)) => (to - from).length())
  expect lengths.all(length => (length - lengths[0]).abs() < rounding)
}
