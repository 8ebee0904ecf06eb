// The solids that a quiz can ask about.
import random { Rng }
import vectors { Vec3, vec2, vec3 }
import ./flat { Point }
import ./solids { Solid, Vector }

// A cut is square to a solid's sides or corners if its heading is a multiple of `square_degrees`.
pub table Kind       | title: Str                 | square_degrees: Int {
  cube               | "cube"                     | 45
  box                | "rectangular prism"        | 90
  triangular_prism   | "triangular prism"         | 30
  pentagonal_prism   | "pentagonal prism"         | 18
  hexagonal_prism    | "hexagonal prism"          | 30
  tetrahedron        | "regular tetrahedron"      | 30
  square_pyramid     | "square pyramid"           | 45
  pentagonal_pyramid | "pentagonal pyramid"       | 18
  hexagonal_pyramid  | "hexagonal pyramid"        | 30
  frustum            | "square frustum"           | 45
  house              | "cube with a pyramid roof" | 45
  octahedron         | "regular octahedron"       | 45
  bipyramid          | "triangular bipyramid"     | 30
}

// Builds a solid of this kind. The generator picks any proportions that the name leaves open.
pub fn Kind.build(self, edit rng: Rng) -> Solid {
  height = 1.5 + 0.6 * rng.float()
  square = flat.regular(4, 1.0)
  root_two = F64(2).sqrt()  // This is the length of the square's sides.
  corners = match self {
    :cube => prism(square, root_two)
    :box => prism(square.map(corner => vec2(corner.x * height, corner.y)), 1.2 * height)
    :triangular_prism => prism(flat.regular(3, 1.0), height)
    :pentagonal_prism => prism(flat.regular(5, 1.0), height)
    :hexagonal_prism => prism(flat.regular(6, 1.0), height)
    :tetrahedron => pyramid(flat.regular(3, 1.0), root_two)
    :square_pyramid => pyramid(square, height)
    :pentagonal_pyramid => pyramid(flat.regular(5, 1.0), height)
    :hexagonal_pyramid => pyramid(flat.regular(6, 1.0), height)
    :frustum => layer(square, 0.0) + layer(flat.regular(4, 0.5), 0.7 * height)
    :house => prism(square, root_two) + apex(root_two + 0.5 * height)
    :octahedron => pyramid(square, 1.0) + apex(-1.0)
    :bipyramid => pyramid(flat.regular(3, 1.0), 0.7 * height) + apex(-0.7 * height)
  }

  Solid(corners)
}

fn prism(base: [Point], height: F64) -> List<Vector> { layer(base, 0.0) + layer(base, height) }
fn pyramid(base: [Point], height: F64) -> List<Vector> { layer(base, 0.0) + apex(height) }
fn layer(polygon: [Point], z: F64) -> List<Vector> { polygon.map(corner => Vec3.of(corner, z)) }
fn apex(z: F64) -> List<Vector> { [vec3(0.0, 0.0, z)] }
