// Words the report on a class's papers.
import ./marks { Mark, MarkedQuestion, mark_quiz, shares }
import ./papers { read_papers }
import ./quizzes { Quiz }

// Returns the lines of the report on the papers in the file.
pub fn report(quiz: Quiz, file: Str) -> List<Text> uses nothing {
  papers = read_papers(file, quiz)
  questions = mark_quiz(quiz, papers)
  var lines: List<Text> = [quiz.description(none), "Students"]
  for at, paper in papers {
    lines.push(student_line(paper.name, questions.map(question => question.marks[at])))
  }

  lines.push("Questions")
  for at, question in questions { lines.push(question_line(at + 1, question)) }

  lines.push("Mistakes")
  for share in shares(questions) {
    lines.push("{share.mistake.title}: {share.chosen} of {share.offered}")
  }

  lines
}

fn student_line(name: Str, marks: [Mark]) -> Text {
  var misses = List<Text>()
  for at, mark in marks {
    if mark != :right { misses.push("Q{at + 1} {title(mark)}") }
  }

  score_line(name, marks.count(mark => mark == :right), marks.size, misses)
}

fn question_line(number: Int, question: MarkedQuestion) -> Text {
  misses = question.misses().map(((mark, count)) => "{title(mark)} {count}")
  score_line("Q{number}", question.count(:right), question.marks.size, misses)
}

fn score_line(label: Str, right: Int, total: Int, misses: [Text]) -> Text {
  score = "{label}: {right} of {total}"
  if misses.is_empty() { score } else { "{score} ({misses.join(", ")})" }
}

fn title(mark: Mark) -> Str {
  match mark {
    :right => "right"
    :wrong(mistake) => mistake.title
    :blank => "blank"
  }
}
