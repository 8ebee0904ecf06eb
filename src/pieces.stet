// The two pieces that a cut leaves.
import ./cuts { Cut, crossing }
import ./planes { Plane }
import ./solids { Face, Vector }

// `surface` is this piece's share of the solid's faces, and `cap` is the face that the cut made.
pub data Piece { surface: List<Face>, cap: Face }

pub type Half = below | above

pub fn Piece.of(cut: Cut, half: Half) -> Piece {
  surface = cut.solid.faces.filter_map(face => clip(face, cut.plane, half))
  cap = match half {
    :below => Face { corners: cut.corners(), normal: cut.plane.normal }
    :above => Face { corners: cut.corners().reversed(), normal: -cut.plane.normal }
  }

  Piece { surface, cap }
}

// Returns the part of the face that's in this half, if there is one.
fn clip(face: Face, plane: Plane, half: Half) -> Face? {
  var corners = List<Vector>()
  for (from, to) in face.edges() {
    (is_from_above, is_to_above) = (plane.height(from) > 0.0, plane.height(to) > 0.0)
    if is_from_above == (half == :above) { corners.push(from) }
    if is_from_above and not is_to_above { corners.push(crossing(plane, to, from)) }
    if is_to_above and not is_from_above { corners.push(crossing(plane, from, to)) }
  }

  if corners.is_empty() { none } else { Face { corners, normal: face.normal } }
}

pub fn Piece.faces(self) -> List<Face> { @surface + [@cap] }

pub fn Piece.corners(self) -> List<Vector> { @surface.flat_map(face => face.corners) }

pub fn Piece.moved(self, shift: Vector) -> Piece {
  Piece { surface: @surface.map(face => moved(face, shift)), cap: moved(@cap, shift) }
}

fn moved(face: Face, shift: Vector) -> Face {
  Face { ..face, corners: face.corners.map(corner => corner + shift) }
}
