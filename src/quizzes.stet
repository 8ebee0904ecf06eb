// Makes a quiz's questions from its seed.
import random { Rng }
import ./catalog { Kind }
import ./cuts { Cut }
import ./grades { Grade, is_plainly_graded }
import ./planes { Plane, Tilt }
import ./questions { Question, letter }
import ./versions { Version, places_moved }
import ./views { View, is_clear }

// Every solid and tilt succeed at least once in a few hundred attempts, so only a bug gets this
// far.
const max_attempts = 100_000

pub type Count = Int where it >= 1, "must be at least 1"
pub type Kinds = List<Kind> where it.size > 0

// Without a grade, the questions go from easy to hard.
pub data Quiz { seed: Int, count: Count, grade: Grade?, kinds: Kinds, versions: Version = 1 }

// Returns the number that a version goes by, on its pages and in their names. A quiz with only one
// version doesn't number it.
pub fn Quiz.label(self, version: Version) -> Version? {
  if @versions == 1 { none } else { version }
}

// Says all that's needed to make the quiz again, and which version this is if one is given. Solids
// are spelled as --solid takes them.
pub fn Quiz.description(self, version: Version?) -> Text {
  which = if version is some(number) { " · version {number} of {@versions}" } else { "" }
  grades = @grade?.name else "mixed grades"
  words = "Quiz {@seed}{which} · {@count.with_noun("question", "questions")} · {grades}"
  if @kinds == Kind.all { return words }
  "{words} · solids: {@kinds.map(kind => kind.name.replace("_", "-")).join(", ")}"
}

// A question as it's printed. `number` counts from 1.
pub type Item { pub readonly number: Int, pub readonly kind: Kind, pub readonly question: Question }
  // No question is asked with a picture that hides the cut or gives it away.
  claim is_clear(@question.view, @question.cut)
  // The foreshortened cut is always a choice.
  claim any choice in @question.choices { choice.mistake == :foreshortened }
  claim is_plainly_graded(@question.cut.plane.tilt)

pub fn Item.grade(self) -> Grade {
  spec tilt = @question.cut.plane.tilt
  claim (result == :easy) == (tilt == 0 or tilt == 90)
  claim (result == :medium) == (15 <= tilt <= 25 or 65 <= tilt <= 75)
  claim (result == :hard) == (30 <= tilt <= 60)

  Grade.of(@question.cut.plane.tilt)
}

// Returns the question as a version asks it. `self` has to be in version 1's order, as it's made.
pub fn Item.in_version(self, version: Version) -> Item {
  // Only the order of the choices changes.
  claim result.number == @number and result.kind == @kind
  claim identical(result.question.cut, @question.cut)
  claim identical(result.question.view, @question.view)
  claim every at, choice in @question.choices {
    result.question.choices[(at + places_moved(version, @number)) % 4] == choice
  }

  Item { ..self, question: @question.rotated(places_moved(version, @number)) }
}

// Copying the right letter from a neighbor who has another version is always wrong.
pub proof fn versions_never_share_an_answer(item: Item, mine: Version, theirs: Version) {
  require mine != theirs

  claim if item.in_version(mine) returns a and item.in_version(theirs) returns b {
    letter(a.question.answer) != letter(b.question.answer)
  }
}

// Each question has its own stream of random numbers, so it can be made without the others.
pub fn Quiz.item(self, index: Int) -> Item {
  require 0 <= index < @count
  claim result.number == index + 1 and @kinds.has(result.kind)
  claim if @grade is some(wanted) { result.grade() == wanted }
  claim if @grade is none { Int(result.grade()) == index * 3 / @count }

  kind = @kind_at(index)
  grade = @grade else Grade.all[Int(i128(index) * 3 / @count)]
  var rng = random.stream(@seed, index)

  // The tilt is settled first, or level cuts, which are the easiest to find, would crowd the rest.
  tilts = grade.tilts()
  tilt = tilts[rng.below(tilts.size)]
  for _ in 0..max_attempts {
    question = attempt(kind, tilt, edit rng) else continue
    return Item { number: index + 1, kind, question }
  }

  panic("every solid has fair cuts at every tilt")
}

// A quiz never gets easier as it goes on.
pub proof fn later_is_never_easier(quiz: Quiz, earlier: Int, later: Int) {
  require 0 <= earlier <= later < quiz.count

  claim if quiz.item(earlier) returns first and quiz.item(later) returns second {
    Int(first.grade()) <= Int(second.grade())
  }
}

// Deals solids from a shuffled deck, so that none comes up again until all have had a turn. The
// decks take the negative streams, which no question uses.
fn Quiz.kind_at(self, index: Int) -> Kind {
  var deck: List<Kind> = copy @kinds
  var rng = random.stream(@seed, -1 - index / deck.size)
  rng.shuffle(edit deck)
  deck[index % deck.size]
}

// Tries one plane and one view. Returns none if they don't make a fair question.
fn attempt(kind: Kind, tilt: Tilt, edit rng: Rng) -> Question? {
  claim if result is some(question) {
    question.cut.plane.tilt == tilt
      and is_clear(question.view, question.cut)
      and any choice in question.choices { choice.mistake == :foreshortened }
  }

  solid = kind.build(edit rng)
  step = if Grade.of(tilt) == :easy or rng.chance(0.5) { kind.square_degrees } else { 1 }
  heading = step * rng.below(360 / step)
  cut = Cut(solid, Plane(tilt, heading, rng.float() - 0.5)) catch _ { return none }

  view = View(rng.between(18, 30), rng.between(-40, 40))
  if not view.shows_clearly(cut) { return none }
  question = try Question.ask(cut, view, edit rng)

  // Without this choice, counting the corners in the picture is often enough to find the answer.
  if question.choices.any(choice => choice.mistake == :foreshortened) { question } else { none }
}
