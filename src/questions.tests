import ./catalog { Kind }
import ./planes { Plane }

fn ask_about_cube(plane: Plane, seed: Int) -> Question {
  var rng = random.new(seed)
  cut = Cut(Kind.cube.build(edit rng), plane)
  Question.ask(cut, View(25, 50), edit rng) else panic("a cube has enough wrong choices")
}

test "mistakes that happen to give the right shape aren't offered" (seed: Int) {
  question = ask_about_cube(Plane(0, 0, 0.1), seed)
  mistakes = question.choices.filter_map(choice => choice.mistake)
  expect mistakes.size == 3 and mistakes.has(:foreshortened)
  expect not mistakes.any(it => it is :face | :evened_out | :front_silhouette)
}

test "the answer is as likely to be in one place as another" {
  answers = List.filled_by(400, seed => ask_about_cube(Plane(55, 45, 0.1), seed).answer)
  position = each(0..4)
  expect 75 <= answers.count(answer => answer == position) <= 125
}

test "where the foreshortened cut stands is no clue to the answer" {
  var pairs = Set<(Int, Int?)>()
  for seed in 0..200 {
    question = ask_about_cube(Plane(0, 0, 0.1), seed)
    lure = question.choices.find_where(choice => choice.mistake == :foreshortened)
    pairs.add((question.answer, lure))
  }

  expect pairs.size == 4 * 3
}

test "a rectangle isn't set against other rectangles" (seed: Int) {
  // This cut is a thin strip, which looks nothing like the rectangles that are the box's faces.
  var rng = random.new(seed)
  cut = Cut(Kind.box.build(edit rng), Plane(90, 45, 0.45))
  question = Question.ask(cut, View(25, -15), edit rng) else panic("it has enough wrong choices")
  expect not question.choices.any(choice => choice.mistake is some(:face | :front_silhouette))
}

test "the foreshortened cut is tried first, then a silhouette, and then all the rest" (seed: Int) {
  var rng = random.new(seed)
  order = mistakes_to_try(edit rng)
  expect order[0] == :foreshortened and order[1] is :silhouette | :front_silhouette
  expect order.size == Mistake.all.size and Mistake.all.all(mistake => order.has(mistake))
}
