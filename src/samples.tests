// Solids, cuts and questions for other tests to look at, and what should be said about them.
import random
import vectors { vec2 }
import ./catalog { Kind }
import ./cuts { Cut }
import ./flat { Point }
import ./names { polygon_name }
import ./planes { Plane }
import ./quizzes { Count, Item, Quiz }
import ./solids { Solid, Vector }

pub fn built(kind: Kind, seed: Int = 1) -> Solid {
  var rng = random.new(seed)
  kind.build(edit rng)
}

pub fn level_cut_of_cube() -> Cut { Cut(built(:cube), Plane(0, 0, 0.1)) }

pub fn mixed(seed: Int, count: Count) -> Quiz {
  Quiz { seed, count, grade: none, kinds: copy Kind.all }
}

pub fn items(quiz: Quiz) -> List<Item> { List.filled_by(quiz.count, index => quiz.item(index)) }

pub data Facts { tilt: Int, grade: Text, faces_crossed: Int, shape: Text, letter: Text }

// Measures the cut from its corners in space. This doesn't look at the question's plane, outline or
// recorded answer, which are what the pages are written from.
pub fn measure(item: Item) -> Facts {
  (cut, choices) = (item.question.cut, item.question.choices)
  corners = cut.corners()
  [a, b, c, ..] = corners else panic("a cut has three corners")
  normal = (b - a).cross(c - a).normalize_or_zero()
  tilt = normal.xy().length().atan2(normal.z.abs()).to_degrees()
  degrees = tilt.round().to_int() else panic("an angle is finite")
  expect (tilt - F64(degrees)).abs() < 1e-6

  right = choices.find_where(choice => choice.mistake is none) else panic("a choice is right")
  Facts {
    tilt: degrees,
    grade: readme_grade(degrees),
    faces_crossed: cut.solid.faces.count(face => {
      heights = face.corners.map(corner => normal.dot(corner - a))
      heights.any(height => height > 0.0) and heights.any(height => height < 0.0)
    }),
    shape: polygon_name(laid_flat(corners)),
    letter: "ABCD"[right..right + 1],
  }
}

// Returns the true shape of a polygon in space.
pub fn laid_flat(corners: [Vector]) -> List<Point> {
  [a, b, c, ..] = corners else panic("a polygon has three corners")
  along = (b - a).normalize_or_zero()
  inward = along.cross(c - a).cross(along).normalize_or_zero()
  corners.map(corner => vec2(along.dot(corner), inward.dot(corner)))
}

table readme_grade(tilt: Int) -> Text {
  0 or 90            => "easy"
  15..=25 or 65..=75 => "medium"
  30..=60            => "hard"
  else               => "no grade"
}

// A second opinion on likeness, which really does turn and flip. It centers both polygons, scales
// them alike and lays one on the other in every way. The closest fit is 1 for the same shape.
pub fn closest_fit(a: [Point], b: [Point]) -> F64 {
  if a.size != b.size { return 0.0 }
  target = standardized(a)
  flipped = b.reversed().map(point => vec2(-point.x, point.y))
  var best = 0.0
  for moving in [standardized(b), standardized(flipped)] {
    for start in 0..a.size {
      var overlap = vec2(0.0, 0.0)
      for at, point in target {
        paired = moving[(start + at) % a.size]
        overlap += vec2(point.dot(paired), point.cross(paired))
      }

      best = max(best, overlap.length())
    }
  }

  best
}

fn standardized(polygon: [Point]) -> List<Point> {
  var middle = vec2(0.0, 0.0), spread = 0.0
  for point in polygon { middle += point / F64(polygon.size) }
  for point in polygon { spread += (point - middle).length_squared() }
  polygon.map(point => (point - middle) / spread.sqrt())
}

// Returns each piece of text in the drawing, in order.
pub fn words_in(drawing: Str) -> List<Text> {
  drawing.split_text("</text>").filter_map(part => {
    tag = try part.cut_text("<text").1
    "{try tag.cut('>').1}"
  })
}
