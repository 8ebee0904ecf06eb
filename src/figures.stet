// The pictures of solids. The plane separates the two pieces, and each is convex, so painting the
// far piece's front faces and then the near one's hides exactly what should be hidden.
import markup
import vectors { vec2 }
import ./cuts { Cut }
import ./flat { Point }
import ./pieces { Piece }
import ./solids { Face, Vector }
import ./svg { Canvas }
import ./views { View }

const sheet_rulings = 6
pub const cut_color = "#ff9d7a"

type Painter { view: View, canvas: Canvas }

// Draws the solid with the sheet passing through it. The view has to be from above the plane.
pub fn sliced(cut: Cut, view: View, middle: Point, room: Point) -> Html {
  require view.facing(cut.plane.normal) > 0.0

  sheet = sheet_around(cut)
  painter = Painter.fitting(view, cut.solid.corners + sheet, middle, room)
  Html.join([
    painter.front_faces(Piece.of(cut, :below).surface),
    painter.sheet(sheet),
    painter.front_faces(Piece.of(cut, :above).surface),
    painter.hidden_edges(cut.solid.faces),
    painter.cut_line(cut),
  ])
}

// Draws the two pieces apart, with the face that the cut made in full view.
pub fn pulled_apart(cut: Cut, view: View, middle: Point, room: Point) -> Html {
  require 0.0 < view.facing(cut.plane.normal) < 1.0

  below = Piece.of(cut, :below)
  above = lifted_clear(cut, view)
  painter = Painter.fitting(view, below.corners() + above.corners(), middle, room)
  guides = List.filled_by(cut.sides.size, at => {
    painter.line("guide", below.cap.corners[at], above.cap.corners[cut.sides.size - 1 - at])
  })

  Html.join([
    painter.front_faces(below.surface),
    painter.hidden_edges(below.faces()),
    painter.polygon("cap", cut_color, below.cap.corners),
    Html.join(guides),
    painter.front_faces(above.surface),
    painter.hidden_edges(above.faces()),
  ])
}

// Returns the upper piece, moved straight off the plane until it no longer hides the cut.
fn lifted_clear(cut: Cut, view: View) -> Piece {
  piece = Piece.of(cut, :above)
  face = view.silhouette(cut.corners())
  var lift = 0.0
  while flat.overlap(face, view.silhouette(piece.moved(cut.plane.normal * lift).corners())) {
    lift += 0.05
  }

  piece.moved(cut.plane.normal * (lift + 0.2))
}

// The sheet is always a square, which gives the eye a measure of the foreshortening.
fn sheet_around(cut: Cut) -> List<Vector> {
  (middle, size) = flat.bounds(cut.polygon())
  reach = max(size.max_abs_component() / 2.0 + 0.22, 0.7)
  [vec2(-1.0, -1.0), vec2(1.0, -1.0), vec2(1.0, 1.0), vec2(-1.0, 1.0)].map(
    corner => cut.plane.lift(middle + corner * reach)
  )
}

fn Painter.fitting(view: View, points: [Vector], middle: Point, room: Point) -> Painter {
  Painter { view, canvas: Canvas.fitting(view.silhouette(points), middle, room) }
}

fn Painter.sees(self, face: Face) -> Bool { @view.facing(face.normal) > 0.0 }

fn Painter.polygon(self, class: Str, fill: Str, corners: [Vector]) -> Html {
  @canvas.polygon(class, fill, corners.map(corner => @view.project(corner)))
}

fn Painter.line(self, class: Str, from: Vector, to: Vector) -> Html {
  @canvas.line(class, @view.project(from), @view.project(to))
}

fn Painter.front_faces(self, faces: [Face]) -> Html {
  seen = faces.filter(face => @sees(face))
  Html.join(seen.map(face => @polygon("face", @shade(face), face.corners)))
}

// The light comes from the viewer's upper left.
fn Painter.shade(self, face: Face) -> Text {
  light = @view.project(face.normal).dot(vec2(-0.5, 0.7)) + 0.5 * @view.facing(face.normal)
  "hsl(205, 58%, {(76.0 + 15.0 * light).to_fixed(0)}%)"
}

// An edge is hidden if both of its faces look away. They run along it in opposite directions.
fn Painter.hidden_edges(self, faces: [Face]) -> Html {
  edges = faces.filter(face => not @sees(face)).flat_map(face => face.edges())
  var lines = List<Html>()
  for at, (from, to) in edges {
    if edges[..at].has((to, from)) { lines.push(@line("hidden", from, to)) }
  }

  Html.join(lines)
}

fn Painter.sheet(self, corners: [Vector]) -> Html {
  [a, b, c, d] = corners else panic("a sheet has four corners")
  var parts: List<Html> = [@polygon("sheet", "#ffd978", corners)]
  for ruling in 1..sheet_rulings {
    share = F64(ruling) / F64(sheet_rulings)
    parts.push(@line("ruling", a.mix(b, share), d.mix(c, share)))
    parts.push(@line("ruling", a.mix(d, share), b.mix(c, share)))
  }

  Html.join(parts)
}

fn Painter.cut_line(self, cut: Cut) -> Html {
  lines = cut.sides.map(side => {
    @line(if @sees(side.face) { "cut" } else { "cut behind" }, side.from, side.to)
  })

  Html.join(lines + cut.corners().map(corner => @canvas.dot("crossing", @view.project(corner))))
}
