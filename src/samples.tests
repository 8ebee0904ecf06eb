// Questions for other tests to look at, and what should be said about them.
import vectors { vec2 }
import ./catalog { Kind }
import ./names { polygon_name }
import ./quizzes { Count, Item, Quiz }

pub fn mixed(seed: Int, count: Count) -> Quiz {
  Quiz { seed, count, grade: none, kinds: copy Kind.all }
}

pub fn items(quiz: Quiz) -> List<Item> { List.filled_by(quiz.count, index => quiz.item(index)) }

pub data Facts { tilt: Int, grade: Text, faces_crossed: Int, shape: Text, letter: Text }

// Measures the cut from its corners in space. This doesn't look at the question's plane, outline or
// recorded answer, which are what the pages are written from.
pub fn measure(item: Item) -> Facts {
  (cut, choices) = (item.question.cut, item.question.choices)
  corners = cut.corners()
  [a, b, c, ..] = corners else panic("a cut has three corners")
  along = (b - a).normalize_or_zero()
  normal = along.cross(c - a).normalize_or_zero()
  tilt = normal.xy().length().atan2(normal.z.abs()).to_degrees()
  degrees = tilt.round().to_int() else panic("an angle is finite")
  expect (tilt - F64(degrees)).abs() < 1e-6

  right = choices.find_where(choice => choice.mistake is none) else panic("a choice is right")
  Facts {
    tilt: degrees,
    grade: readme_grade(degrees),
    faces_crossed: cut.solid.faces.count(face => {
      heights = face.corners.map(corner => normal.dot(corner - a))
      heights.any(height => height > 0.0) and heights.any(height => height < 0.0)
    }),
    shape: polygon_name(corners.map(it => vec2(along.dot(it), normal.cross(along).dot(it)))),
    letter: "ABCD"[right..right + 1],
  }
}

table readme_grade(tilt: Int) -> Text {
  0 or 90            => "easy"
  15..=25 or 65..=75 => "medium"
  30..=60            => "hard"
  else               => "no grade"
}
