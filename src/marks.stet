// Marks a class's papers, and counts the marks.
import ./mistakes { Mistake }
import ./papers { Paper }
import ./questions { Position }
import ./quizzes { Item, Quiz }

pub type Mark = right | wrong(Mistake) | blank

// `marks` has one for each student, in the order of their papers.
pub data MarkedQuestion { offered: List<Mistake>, marks: List<Mark> }

// The papers have to have been read for this quiz. Only one question is in memory at a time.
pub fn mark_quiz(quiz: Quiz, papers: [Paper]) -> List<MarkedQuestion> uses nothing {
  List.filled_by(quiz.count, index => mark_question(quiz.item(index), papers))
}

fn mark_question(item: Item, papers: [Paper]) -> MarkedQuestion {
  keys = List.filled_by(4, at => item.in_version(at + 1))
  MarkedQuestion {
    offered: item.question.choices.filter_map(choice => choice.mistake),
    marks: papers.map(paper => mark(keys[paper.version - 1], paper.answers[item.number - 1])),
  }
}

// `key` is the question as it's asked in the student's own version.
fn mark(key: Item, answer: Position?) -> Mark {
  circled = answer else return :blank
  if key.question.choices[circled].mistake is some(mistake) { :wrong(mistake) } else { :right }
}

pub fn MarkedQuestion.count(self, wanted: Mark) -> Size { @marks.count(mark => mark == wanted) }

// Returns how many students got each mark other than `right`: the mistakes, commonest first, and
// then the blanks. Marks that nobody got are left out.
pub fn MarkedQuestion.misses(self) -> List<(Mark, Size)> {
  wrong = Mistake.all.map(mistake => (Mark.wrong(mistake), @count(:wrong(mistake))))
  counts = wrong.sorted_by(((_, count)) => -count) + [(Mark.blank, @count(:blank))]
  counts.filter(((_, count)) => count > 0)
}

// `offered` counts the answers that weren't blank, to questions that had this mistake on offer.
pub data Share { mistake: Mistake, chosen: Int, offered: Int }

// Returns the mistakes that anybody chose, with the highest share first.
pub fn shares(questions: [MarkedQuestion]) -> List<Share> {
  var chosen = Mistake.all.map(mistake => share(mistake, questions)).filter(it => it.chosen > 0)
  chosen.sort_with((a, b) => i128(a.chosen) * b.offered > i128(b.chosen) * a.offered)
  chosen
}

fn share(mistake: Mistake, questions: [MarkedQuestion]) -> Share {
  var chosen = 0, offered = 0
  for question in questions {
    if question.offered.has(mistake) {
      chosen += question.count(:wrong(mistake))
      offered += question.marks.size - question.count(:blank)
    }
  }

  Share { mistake, chosen, offered }
}
