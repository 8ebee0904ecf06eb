// The direction that a solid is pictured from. There's no perspective, so parallel edges stay
// parallel.
import ./cuts { Cut }
import ./flat { Point }
import ./planes { Plane, Tilt }
import ./solids { Vector }

pub type View { screen: Plane }

// The viewer stands toward `heading`, as for a Plane, and looks down by `elevation` degrees.
pub fn View.new(elevation: Tilt, heading: Int) -> View {
  View { screen: Plane(90 - elevation, heading, 0.0) }
}

pub fn View.project(self, point: Vector) -> Point { @screen.flatten(point) }

// Returns 1 for a surface that faces the viewer squarely, 0 for one that's seen edge on, and less
// for one that faces away.
pub fn View.facing(self, normal: Vector) -> F64 { @screen.normal.dot(normal) }

// Returns the outline of the points as they're seen from here.
pub fn View.silhouette(self, points: [Vector]) -> List<Point> {
  flat.hull(points.map(point => @project(point)))
}

// What a picture has to be like to make a fair question. Lengths are in units of the solid's
// radius.
pub spec fn is_clear(view: View, cut: Cut) -> Bool {
  0.35 <= view.facing(cut.plane.normal) <= 0.75
    and (every face in cut.solid.faces { view.facing(face.normal).abs() >= 0.08 })
    and (every side in cut.sides { view.project(side.to - side.from).length() >= 0.15 })
    and every a in cut.solid.corners {
      every b in cut.solid.corners { a == b or view.project(a - b).length() >= 0.15 }
    }
}

pub fn View.shows_clearly(self, cut: Cut) -> Bool {
  claim result == is_clear(self, cut)

  // Seen edge on, the cut can't be judged. Seen squarely, it gives the answer away.
  is_sheet_oblique = 0.35 <= @facing(cut.plane.normal) <= 0.75
  are_faces_open = cut.solid.faces.all(face => @facing(face.normal).abs() >= 0.08)
  are_sides_long = cut.sides.all(side => @project(side.to - side.from).length() >= 0.15)
  is_sheet_oblique and are_faces_open and are_sides_long and @keeps_apart(cut.solid.corners)
}

fn View.keeps_apart(self, corners: [Vector]) -> Bool {
  corners.all(a => corners.all(b => a == b or @project(a - b).length() >= 0.15))
}
