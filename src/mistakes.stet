// The common mistakes that wrong choices come from.
import ./cuts { Cut }
import ./flat { Point }
import ./views { View }

// The key prints the explanation under the choice, where there's room for two short lines. A
// report uses the title, and breaks ties in the order of these rows.
pub table Mistake  | title: Str         | explanation: Str {
  foreshortened    | "foreshortened"    | "the cut as pictured,\nforeshortened"
  silhouette       | "silhouette"       | "the solid's silhouette,\nas pictured"
  front_silhouette | "front silhouette" | "the solid's silhouette,\nfrom the front"
  face             | "own face"         | "one of the solid's\nown faces"
  evened_out       | "evened out"       | "all sides and angles\ntaken to be equal"
  missed_face      | "missed face"      | "a side too few:\na face was missed"
  extra_face       | "extra face"       | "a side too many:\nan extra face counted"
}

// Returns the counterclockwise polygons that a student who makes this mistake might expect. They
// needn't be readable, or even wrong: a level cut of a prism really is one of its faces.
pub fn Mistake.polygons(self, cut: Cut, view: View) -> List<List<Point>> {
  true_shape = cut.polygon()
  count = true_shape.size
  match self {
    :foreshortened => [view.silhouette(cut.corners())]
    :silhouette => [view.silhouette(cut.solid.corners)]
    :front_silhouette => [View(0, 0).silhouette(cut.solid.corners)]
    :face => cut.solid.faces.map(face => face.polygon())
    :evened_out => [flat.regular(count, 1.0)]
    :missed_face => List.filled_by(count, at => true_shape[..at] + true_shape[at + 1..])
    :extra_face => List.filled_by(count, at => with_corner_clipped(true_shape, at))
  }
}

fn with_corner_clipped(polygon: [Point], at: Size) -> List<Point> {
  before = polygon[(at - 1).floor_mod(polygon.size)]
  after = polygon[(at + 1) % polygon.size]
  polygon[..at] + [polygon[at].mix(before, 0.35), polygon[at].mix(after, 0.35)] + polygon[at + 1..]
}
