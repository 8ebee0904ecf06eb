// Words the answers that are printed when a quiz is saved.
import ./names { polygon_name }
import ./questions { letter }
import ./quizzes { Item, Quiz }
import ./titles { Title }
import ./versions { Version }

pub fn heading_lines(quiz: Quiz, title: Title?) -> List<Text> uses nothing {
  number = "Quiz {quiz.seed}"
  if title is some(own) { [own.words, number] } else { [number] }
}

pub fn answer_line(item: Item, versions: Version) -> Text uses nothing {
  shape = polygon_name(item.question.cut.polygon())
  letters = List.filled_by(versions, at => letter(item.in_version(at + 1).question.answer))
  "{item.number}. {letters.join(" ")}  {shape} ({item.kind.title}, {item.grade().name})"
}
