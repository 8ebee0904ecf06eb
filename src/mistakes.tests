import ./names { polygon_name }
import ./outlines { Outline }
import ./planes { Plane }
import ./samples { built, closest_fit, items, laid_flat, mixed }

// This cut of a cube is a rectangle that's 1.15 times as long as it's wide.
fn slanted_cut() -> Cut { Cut(built(:cube), Plane(30, 0, 0.0)) }

fn first_polygon(mistake: Mistake) -> List<Point> {
  mistake.polygons(slanted_cut(), View(20, 50))[0]
}

// Returns the longest side over the shortest.
fn proportion(polygon: [Point]) -> Text {
  lengths = flat.sides(polygon).map(((from, to)) => (to - from).length()).sorted_by(it => it)
  (lengths[lengths.size - 1] / lengths[0]).to_fixed(2)
}

test "three mistakes turn a cube's slanted cut into a square" {
  expect proportion(slanted_cut().outline.points()) == "1.15"
  polygon = first_polygon(each(:front_silhouette, :face, :evened_out))
  expect polygon.size == 4 and proportion(polygon) == "1.00"
  expect ((polygon[2] - polygon[0]).length() / (polygon[3] - polygon[1]).length()).to_fixed(2)
    == "1.00"
}

test "foreshortening keeps a rectangle's sides parallel, and spoils its right angles" {
  [a, b, c, d] = first_polygon(:foreshortened) else panic("it has four corners")
  expect (b - a).cross(d - c).abs() < flat.rounding
  expect (b - a).dot(c - b).abs() > 0.2
}

test "the other mistakes change the number of sides" {
  expect first_polygon(:silhouette).size == 6
  expect first_polygon(:missed_face).size == 3
  expect first_polygon(:extra_face).size == 5
}

test "every mistake gives a readable shape for that cut" {
  expect Outline.of(first_polygon(each(Mistake.all))) is not none
}

// Returns the shapes that a reader of the key would take these words to mean.
fn shapes_meant_by(words: Str, cut: Cut, view: View) -> List<List<Point>> {
  shape = laid_flat(cut.corners())
  match words.replace("\n", " ") {
    "the cut as pictured, foreshortened" => [cut.corners().map(corner => view.project(corner))]
    "the solid's silhouette, as pictured" => [
      flat.hull(cut.solid.corners.map(corner => view.project(corner))),
    ]
    "the solid's silhouette, from the front" => [
      flat.hull(cut.solid.corners.map(corner => corner.xz())),
    ]
    "one of the solid's own faces" => cut.solid.faces.map(face => laid_flat(face.corners))
    "all sides and angles taken to be equal" => [flat.regular(shape.size, 1.0)]
    "a side too few: a face was missed" => shape.map(lost => shape.filter(corner => corner != lost))
    "a side too many: an extra face counted" => shape.map(lost => {
      flat.hull(flat.sides(shape).flat_map(((from, to)) => {
        [
          if from == lost { from.mix(to, 0.35) } else { from },
          if to == lost { to.mix(from, 0.35) } else { to },
        ]
      }))
    })
    else => []
  }
}

test "each wrong choice is what its caption says, and only the foreshortened cut shares a name" {
  var seen = Set<Mistake>()
  for item in items(mixed(1, 78)) {
    (cut, view) = (item.question.cut, item.question.view)
    for choice in item.question.choices {
      mistake = choice.mistake else continue
      seen.add(mistake)
      meant = shapes_meant_by(mistake.explanation, cut, view)
        .filter(shape => closest_fit(shape, choice.outline.points()) > 0.99999)
      expect not meant.is_empty()
      if mistake != :foreshortened {
        expect meant.all(shape => polygon_name(shape) != polygon_name(laid_flat(cut.corners())))
      }
    }
  }

  expect seen.size == Mistake.all.size
}
