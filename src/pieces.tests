import ./flat { rounding }
import ./samples { mixed }

// This is only right for a closed surface whose faces all run counterclockwise.
fn volume(faces: [Face]) -> F64 {
  var total = 0.0
  for face in faces {
    for (from, to) in face.edges() { total += face.corners[0].dot(from.cross(to)) / 6.0 }
  }

  total
}

test "the pieces are closed, keep to their own halves and add up to the solid" (seed: Int) {
  cut = mixed(seed, 3).item(seed.floor_mod(3)).question.cut
  (below, above) = (Piece.of(cut, :below), Piece.of(cut, :above))
  for piece in [below, above] {
    edges = piece.faces().flat_map(face => face.edges())
    for (from, to) in edges { expect edges.count(edge => edge == (to, from)) == 1 }
    expect volume(piece.faces()) > 0.0
  }

  expect below.corners().all(corner => cut.plane.height(corner) < rounding)
  expect above.corners().all(corner => cut.plane.height(corner) > -rounding)
  expect (volume(below.faces()) + volume(above.faces()) - volume(cut.solid.faces)).abs() < rounding
}
