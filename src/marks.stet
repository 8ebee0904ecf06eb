// Marks a class's papers, and counts the marks.
import ./mistakes { Mistake }
import ./outlines { same_shape }
import ./papers { Paper }
import ./questions { Position }
import ./quizzes { Item, Quiz }
import ./versions { Version, max_versions }

pub type Mark = right | wrong(Mistake) | blank

// `marks` has one for each student, in the order of their papers.
pub data MarkedQuestion { offered: List<Mistake>, marks: List<Mark> }

// The papers have to have been read for this quiz. Only one question is in memory at a time.
pub fn mark_quiz(quiz: Quiz, papers: [Paper]) -> List<MarkedQuestion> uses nothing {
  claim result.size == quiz.count
  claim every index, question in result { question == mark_question(quiz.item(index), papers) }

  List.filled_by(quiz.count, index => mark_question(quiz.item(index), papers))
}

fn mark_question(item: Item, papers: [Paper]) -> MarkedQuestion {
  // Each student gets one mark, which is what the key of their own version says.
  claim result.marks.size == papers.size
  claim every at, paper in papers {
    agrees(result.marks[at], item.in_version(paper.version), paper.answers[item.number - 1])
  }

  keys = List.filled_by(max_versions, at => item.in_version(at + 1))
  MarkedQuestion {
    offered: item.question.choices.filter_map(choice => choice.mistake),
    marks: papers.map(paper => mark(keys[paper.version - 1], paper.answers[item.number - 1])),
  }
}

spec fn agrees(mark: Mark, key: Item, answer: Position?) -> Bool {
  circled = answer else return mark is :blank
  match mark {
    :right => circled == key.question.answer
    :wrong(mistake) =>
      circled != key.question.answer and key.question.choices[circled].mistake == mistake
    :blank => false
  }
}

// Nobody gains or loses by the version that they were given.
pub proof fn same_shape_gets_same_mark(
  item: Item,
  mine: Version,
  theirs: Version,
  a: Position,
  b: Position,
) {
  claim if item.in_version(mine) returns my_key and item.in_version(theirs) returns their_key {
    if same_shape(my_key.question.choices[a].outline, their_key.question.choices[b].outline) {
      mark(my_key, a) == mark(their_key, b)
    }
  }
}

// `key` is the question as it's asked in the student's own version.
fn mark(key: Item, answer: Position?) -> Mark {
  circled = answer else return :blank
  if key.question.choices[circled].mistake is some(mistake) { :wrong(mistake) } else { :right }
}

pub fn MarkedQuestion.count(self, wanted: Mark) -> Size { @marks.count(mark => mark == wanted) }

// Returns how many students got each mark other than `right`: the mistakes, commonest first, and
// then the blanks. Marks that nobody got are left out.
pub fn MarkedQuestion.misses(self) -> List<(Mark, Size)> {
  // Every student is counted once, under the mark that they got.
  claim @count(:right) + result.sum(miss => miss.1) == @marks.size
  claim every miss in result { miss.0 != :right and miss.1 == times(@marks, miss.0) }

  commonest = Mistake.all.sorted_by(mistake => -@count(:wrong(mistake)))
  wrong = commonest.map(mistake => (Mark.wrong(mistake), @count(:wrong(mistake))))

  // Sorting the counts doesn't change their sum.
  proof every_mark_is_counted(@marks)
  proof permutation_sum(commonest, Mistake.all, it => times(@marks, :wrong(it)))
  prove is_permutation(commonest, Mistake.all)
  prove every at, mistake in commonest { wrong[at].1 == times(@marks, :wrong(mistake)) }
  prove wrong.sum(miss => miss.1) == commonest.sum(it => times(@marks, :wrong(it)))
  prove @count(:right) + wrong.sum(miss => miss.1) + @count(:blank) == @marks.size

  counts = wrong + [(Mark.blank, @count(:blank))]

  // Nor does dropping the zeros.
  prove @count(:right) + counts.sum(miss => miss.1) == @marks.size
  proof filter_sum(counts, miss => miss.1 > 0, miss => miss.1)
  proof sum_same(counts, miss => if miss.1 > 0 { miss.1 } else { 0 }, miss => miss.1)

  counts.filter(miss => miss.1 > 0)
}

spec fn times(marks: [Mark], wanted: Mark) -> Int { marks.count(mark => mark == wanted) }

proof fn every_mark_is_counted(marks: [Mark]) {
  spec wrong = Mistake.all.sum(it => times(marks, :wrong(it)))
  claim times(marks, :right) + wrong + times(marks, :blank) == marks.size

  if marks.size > 0 { every_mark_is_counted(marks[..marks.size - 1]) }
}

// `offered` counts the answers that weren't blank, to questions that had this mistake on offer.
pub data Share { mistake: Mistake, chosen: Int, offered: Int }

// Returns the mistakes that anybody chose, with the highest share first.
pub fn shares(questions: [MarkedQuestion]) -> List<Share> {
  var chosen = Mistake.all.map(mistake => share(mistake, questions)).filter(it => it.chosen > 0)
  chosen.sort_with((a, b) => i128(a.chosen) * b.offered > i128(b.chosen) * a.offered)
  chosen
}

fn share(mistake: Mistake, questions: [MarkedQuestion]) -> Share {
  var chosen = 0, offered = 0
  for question in questions {
    if question.offered.has(mistake) {
      chosen += question.count(:wrong(mistake))
      offered += question.marks.size - question.count(:blank)
    }
  }

  Share { mistake, chosen, offered }
}
