import ./catalog { Kind }
import ./flat { rounding }
import ./planes { Tilt }
import ./samples { built, closest_fit }

fn side_lengths(cut: Cut) -> List<Text> {
  edge = 2.0 / F64(3).sqrt()  // The cube's radius is 1.
  cut.sides.map(side => ((side.to - side.from).length() / edge).to_fixed(1)).sorted()
}

test "the well-known cuts of a cube" {
  cube = built(:cube)
  expect side_lengths(Cut(cube, Plane(0, 0, 0.2))).join(" ") == "1.0 1.0 1.0 1.0"
  expect side_lengths(Cut(cube, Plane(30, 0, 0.0))).join(" ") == "1.0 1.0 1.2 1.2"
  expect side_lengths(Cut(cube, Plane(55, 45, 0.0))).join(" ") == "0.7 0.7 0.7 0.7 0.7 0.7"
  expect side_lengths(Cut(cube, Plane(55, 45, 0.6))).join(" ") == "0.8 0.8 0.8"
}

test "planes that graze, miss or leave a short side are rejected" {
  cube = built(:cube)
  expect Cut(cube, Plane(90, 45, 0.0)) fails :grazes_a_corner  // This goes through two edges.
  expect Cut(cube, Plane(0, 0, 0.52)) fails :grazes_a_corner   // The top is at 0.577.
  expect Cut(cube, Plane(0, 0, 0.50)).sides.size == 4
  expect Cut(cube, Plane(0, 0, 0.9)) fails :misses
  expect Cut(cube, Plane(90, 45, 0.735)) fails :unreadable  // This leaves a thin strip.
  expect Cut(built(:square_pyramid), Plane(0, 0, 0.9)) fails :unreadable  // This leaves a speck.
}

// A plain model, which knows nothing of faces or edges: join every corner above the plane to every
// corner below it, and take the hull of the points where those lines meet the plane.
fn model_cut(solid: Solid, plane: Plane) -> List<Point> {
  var points = List<Point>()
  for a in solid.corners {
    for b in solid.corners {
      (above, below) = (plane.height(a), -plane.height(b))
      if above > 0.0 and below > 0.0 {
        points.push(plane.flatten((a * below + b * above) / (above + below)))
      }
    }
  }

  flat.hull(points)
}

fn compare_with_model(kind: Kind, tilt: Tilt, heading: Int) {
  solid = built(kind)
  for step in -6..=6 {
    plane = Plane(tilt, heading, F64(step) / 8.0)
    cut = Cut(solid, plane) catch _ { continue }
    expected = model_cut(solid, plane)
    expect cut.sides.size == expected.size
    expect closest_fit(expected, cut.outline.points()) > 0.99999
    for (side, next) in flat.sides(cut.sides) {
      expect side.to == next.from
      expect plane.height(side.from).abs() < rounding
      expect expected.any(corner => (corner - plane.flatten(side.from)).length() < rounding)
    }
  }
}

test "a cut is the model's polygon, with its sides joined end to end" (
  kind: Kind,
  tilt: Tilt,
  heading: u16,
) {
  compare_with_model(kind, tilt, heading)
}

// One of these cuts has two longest sides. Its shortest rounds to 160 steps if it stands on one of
// them, and to 159 on the other.
test "a cut that's only just readable is the model's polygon too" {
  compare_with_model(:house, 75, 10)
}
