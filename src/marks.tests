import ./samples { items, mixed }
import ./versions { Version }

test "a choice gets the same mark on every version, under whichever letter it has" (seed: Int) {
  quiz = Quiz { ..mixed(seed, 3), versions: 4 }
  asked = items(quiz)
  for original in 0..4 {
    papers = List.filled_by(4, at => {
      answers = asked.map(item => {
        shape = item.question.choices[original].outline
        found = item.in_version(at + 1).question.choices.find_where(it => it.outline == shape)
        Position.of(found else panic("every version has every shape"))
      })

      Paper { name: "Seat {at}", version: at + 1, answers }
    })

    for item in asked {
      mistake = item.question.choices[original].mistake
      expected: Mark = if mistake is some(it) { :wrong(it) } else { :right }
      expect mark_question(item, papers).marks == List.filled(4, expected)
    }
  }
}

test "a blank is a blank on every version" (version: Version) {
  paper = Paper { name: "Ann", version, answers: [none, none] }
  expect mark_quiz(Quiz { ..mixed(7, 2), versions: 4 }, [paper]).map(it => it.marks)
    == [[Mark.blank], [Mark.blank]]
}

// Makes a question that offers each mistake that's listed, and has so many of each mark.
fn marked(counts: [(Mark, Size)]) -> MarkedQuestion {
  MarkedQuestion {
    offered: counts.filter_map(((mark, _)) => if mark is :wrong(it) { it } else { none }),
    marks: counts.flat_map(((mark, count)) => List.filled(count, mark)),
  }
}

test "a question's misses go from the commonest, with ties in the mistakes' order and blanks last" {
  question =
    marked([(:blank, 9), (:wrong(:face), 1), (:wrong(:extra_face), 2), (:wrong(:silhouette), 1)])
  expect question.misses()
    == [(:wrong(:extra_face), 2), (:wrong(:silhouette), 1), (:wrong(:face), 1), (:blank, 9)]
  expect marked([(:right, 2), (:wrong(:face), 0)]).misses().is_empty()
}

test "shares leave out blanks, questions that lack the mistake and mistakes that nobody chose" {
  questions = [
    marked([(:wrong(:foreshortened), 2), (:wrong(:face), 0), (:right, 2), (:blank, 5)]),
    marked([(:wrong(:foreshortened), 0), (:wrong(:evened_out), 1), (:right, 1)]),
  ]

  expect shares(questions) == [
    Share { mistake: :evened_out, chosen: 1, offered: 2 },
    Share { mistake: :foreshortened, chosen: 2, offered: 6 },
  ]
}

test "shares are compared exactly, and equal ones go in the mistakes' order" {
  questions = [
    marked([(:wrong(:extra_face), 2), (:right, 4)]),
    marked([(:wrong(:missed_face), 3334), (:right, 6666)]),
    marked([(:wrong(:silhouette), 1), (:right, 2)]),
    marked([(:wrong(:foreshortened), 3333), (:right, 6667)]),
  ]

  expect shares(questions).map(it => it.mistake)
    == [:missed_face, :silhouette, :extra_face, :foreshortened]
}
