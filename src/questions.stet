// A question is a cut, a view of it and four choices.
import random { Rng }
import ./cuts { Cut }
import ./mistakes { Mistake }
import ./names { polygon_name }
import ./outlines { Outline, same_shape }
import ./views { View }

const choice_count = 4
pub type Position = Int where 0 <= it < choice_count

// The right choice is the one with no mistake.
pub data Choice { outline: Outline, mistake: Mistake? }

pub type Question {
  pub readonly cut: Cut,
  pub readonly view: View,
  pub readonly choices: List<Choice>,
  pub readonly answer: Position,
}
  claim @choices.size == choice_count
  // The answer is the true cut, and no other choice has its shape.
  claim @choices[@answer].outline == @cut.outline
  claim every at, choice in @choices { same_shape(choice.outline, @cut.outline) == (at == @answer) }
  // The key never calls the right choice a mistake, or leaves a wrong one unexplained.
  claim every at, choice in @choices { (choice.mistake is none) == (at == @answer) }
  // Nobody has to pick between two choices that look alike.
  claim all_differ(@choices)

spec fn all_differ(choices: [Choice]) -> Bool {
  every i in 0..choices.size {
    every j in 0..choices.size {
      i == j or not same_shape(choices[i].outline, choices[j].outline)
    }
  }
}

// Returns none if too few mistakes lead to shapes that are plainly different.
pub fn Question.ask(cut: Cut, view: View, edit rng: Rng) -> Question? {
  claim if result is some(question) {
    identical(question.cut, cut) and identical(question.view, view)
  }

  var choices = wrong_choices(cut, view, edit rng)
  if choices.size != choice_count - 1 { return none }
  rng.shuffle(edit choices)
  answer = rng.below(choice_count)
  choices.insert(answer, Choice { outline: cut.outline, mistake: none })
  proof outlines.has_its_own_shape(cut.outline)
  Question { cut, view, choices, answer }
}

// Returns the question with its choices moved to the right, where D wraps to A.
pub fn Question.rotated(self, places: Position) -> Question {
  claim identical(result.cut, @cut) and identical(result.view, @view)
  claim every at, choice in @choices { result.choices[(at + places) % 4] == choice }
  claim result.answer == (@answer + places) % 4

  choices = List.filled_by(choice_count, at => @choices[(at - places).floor_mod(choice_count)])
  Question { ..self, choices, answer: (@answer + places) % choice_count }
}

fn wrong_choices(cut: Cut, view: View, edit rng: Rng) -> List<Choice> {
  claim all_differ(result)
  claim every choice in result {
    choice.mistake is not none and differ(choice.outline, cut.outline)
  }

  var chosen = List<Choice>()
  for mistake in mistakes_to_try(edit rng) {
    if chosen.size == choice_count - 1 { break }
    var candidates = fair_outlines(mistake, cut, view)
    rng.shuffle(edit candidates)
    outline = candidates.first_where(candidate => {
      differ(candidate, cut.outline) and chosen.all(choice => differ(candidate, choice.outline))
    }) else continue

    chosen.push(Choice { outline, mistake })
  }

  chosen
}

// Telling one rectangle from another takes a ruler and not geometry, so a wrong choice can't have
// the cut's name. The foreshortened cut can, since the picture shows that it's wrong.
fn fair_outlines(mistake: Mistake, cut: Cut, view: View) -> List<Outline> {
  true_name = polygon_name(cut.polygon())
  mistake.polygons(cut, view).filter_map(polygon => {
    outline = try Outline.of(polygon)
    if mistake == :foreshortened or polygon_name(polygon) != true_name { outline } else { none }
  })
}

// The foreshortened cut and a silhouette are the most tempting, so they get the first two turns.
fn mistakes_to_try(edit rng: Rng) -> List<Mistake> {
  silhouette: Mistake = if rng.chance(0.5) { :silhouette } else { :front_silhouette }
  first: List<Mistake> = [:foreshortened, silhouette]
  var rest = Mistake.all.filter(mistake => not first.has(mistake))
  rng.shuffle(edit rest)
  first + rest
}

// One direction implies the other, but asking both spares us a proof of that.
fn differ(a: Outline, b: Outline) -> Bool { not a.looks_like(b) and not b.looks_like(a) }

pub table letter(position: Position) -> Str {
  0 => "A"
  1 => "B"
  2 => "C"
  3 => "D"
}
