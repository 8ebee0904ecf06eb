import random
import ./catalog { Kind }
import ./outlines { Outline }
import ./planes { Plane }

// This cut of a cube is a rectangle that's 1.15 times as long as it's wide.
fn slanted_cut() -> Cut {
  var rng = random.new(1)
  Cut(Kind.cube.build(edit rng), Plane(30, 0, 0.0))
}

fn first_polygon(mistake: Mistake) -> List<Point> {
  mistake.polygons(slanted_cut(), View(20, 50))[0]
}

// Returns the longest side over the shortest.
fn proportion(polygon: [Point]) -> Text {
  lengths = flat.sides(polygon).map(((from, to)) => (to - from).length()).sorted_by(it => it)
  (lengths[lengths.size - 1] / lengths[0]).to_fixed(2)
}

test "three mistakes turn a cube's slanted cut into a square" {
  expect proportion(slanted_cut().outline.points()) == "1.15"
  polygon = first_polygon(each(:front_silhouette, :face, :evened_out))
  expect polygon.size == 4 and proportion(polygon) == "1.00"
  expect ((polygon[2] - polygon[0]).length() / (polygon[3] - polygon[1]).length()).to_fixed(2)
    == "1.00"
}

test "foreshortening keeps a rectangle's sides parallel, and spoils its right angles" {
  [a, b, c, d] = first_polygon(:foreshortened) else panic("it has four corners")
  expect (b - a).cross(d - c).abs() < flat.rounding
  expect (b - a).dot(c - b).abs() > 0.2
}

test "the other mistakes change the number of sides" {
  expect first_polygon(:silhouette).size == 6
  expect first_polygon(:missed_face).size == 3
  expect first_polygon(:extra_face).size == 5
}

test "every mistake gives a readable shape for that cut" {
  expect Outline.of(first_polygon(each(Mistake.all))) is not none
}
