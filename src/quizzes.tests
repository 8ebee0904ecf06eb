import ./samples { built, closest_fit, items, mixed }

test "every solid has fair cuts at every tilt, and they're easy to find" {
  kind = each(Kind.all)
  var rng = random.new(1)
  for tilt in Grade.all.flat_map(grade => grade.tilts()) {
    var attempts = 0, found = 0
    while found < 5 {
      attempts += 1
      expect attempts <= 1500
      if attempt(kind, tilt, edit rng) is not none { found += 1 }
    }
  }
}

test "only the answer can be laid on the cut that's in the solid" (seed: Int) {
  for item in items(mixed(seed, 3)) {
    for at, choice in item.question.choices {
      fit = closest_fit(item.question.cut.polygon(), choice.outline.points())
      expect if at == item.question.answer { fit > 0.99999 } else { fit < 0.998 }
    }
  }
}

test "a mixed quiz goes from easy to hard" {
  expect items(mixed(1, 8)).map(item => item.grade().name).join(" ")
    == "easy easy easy medium medium medium hard hard"
  expect mixed(1, Int.max_value()).item(Int.max_value() - 1).grade() == :hard
}

test "no solid comes up again until all have had a turn" (seed: Int) {
  quiz = mixed(seed, 100)
  dealt = List.filled_by(2 * Kind.all.size, index => quiz.kind_at(index))
  for round in dealt.chunks(Kind.all.size) { expect Kind.all.all(kind => round.has(kind)) }
}

test "a seed repeats its questions, and another seed doesn't" {
  expect items(mixed(5, 3)) == items(mixed(5, 3))
  expect items(mixed(5, 3)) != items(mixed(6, 3))
}

test "counting sides is never enough to find the answer" (seed: Int) {
  for item in items(mixed(seed, 3)) {
    sides = item.question.cut.sides.size
    expect item.question.choices.count(choice => choice.outline.corners.size == sides) >= 2
  }
}

test "every question's picture is clear" (seed: Int) {
  for item in items(mixed(seed, 3)) { expect item.question.view.shows_clearly(item.question.cut) }
}

test "the solid that's cut is the one that was dealt" {
  quiz = mixed(1, Kind.all.size)
  for index, item in items(quiz) {
    (expected, solid) = (built(item.kind), item.question.cut.solid)
    expect item.kind == quiz.kind_at(index)
    expect (solid.corners.size, solid.faces.size) == (expected.corners.size, expected.faces.size)
  }
}

test "a long quiz on one solid uses every tilt and every letter" {
  asked = items(Quiz { ..mixed(1, 120), kinds: [Kind.cube] }).map(item => item.question)
  expect Set.of(asked.map(question => question.cut.plane.tilt))
    == Set.of(Grade.all.flat_map(grade => grade.tilts()))
  expect Set.of(asked.map(question => question.answer)).size == 4
}

test "any solid can come first" {
  expect Set.of(List.filled_by(200, seed => mixed(seed, 1).kind_at(0))).size == Kind.all.size
}

test "each version moves the choices to the right, by turns that repeat every three questions" {
  (version, places) = each(
    (1, [0, 0, 0, 0, 0, 0, 0]),
    (2, [1, 2, 3, 1, 2, 3, 1]),
    (3, [2, 3, 1, 2, 3, 1, 2]),
    (4, [3, 1, 2, 3, 1, 2, 3]),
  )

  for index, item in items(mixed(7, 7)) {
    var expected = copy item.question.choices
    for _ in 0..places[index] { expected = expected[3..] + expected[..3] }
    moved = item.in_version(version).question
    expect moved.choices == expected and moved.choices[moved.answer].mistake is none
  }
}

test "four versions put a question's answer under four letters" (seed: Int) {
  for item in items(mixed(seed, 3)) {
    expect Set.of(List.filled_by(4, at => item.in_version(at + 1).question.answer)).size == 4
    expect item.in_version(1) == item
  }
}
