import ./samples { items, measure, mixed, words_in }

test "every question is on exactly one page, in order" {
  quiz = mixed(1, each(1, 4, 5, 9))
  pages = List.filled_by(page_count(quiz), at => Page(quiz, at + 1))
  expect pages.all(page => 1 <= page.items.size <= 4)
  expect pages.flat_map(page => page.items.map(item => item.number))
    == List.filled_by(quiz.count, at => at + 1)
}

test "the quiz draws the right choice just like the wrong ones" {
  drawn = Page(mixed(1, 6), 2).quiz_svg()
  expect drawn.count("class='card'") == 8 and drawn.count("class='choice' fill='#ffe2a0'") == 8
  expect drawn.contains(">5. ") and drawn.contains("Page 2 of 2")
}

test "the key marks the answer, and explains each choice" (seed: Int) {
  page = Page(mixed(seed, 1), 1)
  question = page.items[0].question
  drawn = page.key_svg()
  expect drawn.count("class='right'") == 1
  expect drawn.contains("class='right' x='{card_left(question.answer)}'")
  expect drawn.contains(": {letter(question.answer)}, ")
  for position in 0..4 {
    words = question.choices[position].mistake?.explanation else "✓ the true shape"
    expect drawn.contains(caption(position, words).text())
  }
}

table grade_label(grade: Str) -> Text {
  "easy"   => "easy ●○○"
  "medium" => "medium ●●○"
  "hard"   => "hard ●●●"
  else     => grade
}

fn title_of(item: Item) -> Text {
  "{item.number}. {item.kind.title[..1].upper_ascii()}{item.kind.title[1..]}"
}

test "a question gives its solid and its measured grade, and nothing more" (seed: Int) {
  for item in items(mixed(seed, 3)) {
    expect words_in(quiz_row(item).text())
      == [title_of(item), grade_label(measure(item).grade), "A", "B", "C", "D"]
  }
}

test "the key gives the measured shape, grade, tilt and counts" (seed: Int) {
  for item in items(mixed(seed, 3)) {
    facts = measure(item)
    sheet = match facts.tilt {
      0 => "The level sheet"
      90 => "The upright sheet"
      else => "The sheet, at {facts.tilt}° from level,"
    }

    (crossed, faces) = (facts.faces_crossed, item.question.cut.solid.faces.size)
    [heading, grade, reason, ..] = words_in(key_row(item).text()) else panic("a row has words")
    expect heading == "{title_of(item)}: {facts.letter}, {facts.shape}"
    expect grade == grade_label(facts.grade)
    expect reason == "{sheet} crosses {crossed} of {faces} faces, so the cut has {crossed} sides."
  }
}

test "a quiz and its key say which quiz and which page they are" {
  page = Page(mixed(12, 9), 2)
  expect words_in(page.quiz_svg())[0] == "What the Slice Shows"
  expect words_in(page.key_svg())[0] == "What the Slice Shows: Key"
  for drawn in [page.quiz_svg(), page.key_svg()] {
    expect words_in(drawn).last_items(2) == ["Quiz 12 · 9 questions · mixed grades", "Page 2 of 3"]
  }

  single = Page(Quiz { ..mixed(-3, 1), grade: :hard }, 1)
  expect words_in(single.quiz_svg()).last_items(2) == ["Quiz -3 · 1 question · hard", "Page 1 of 1"]
}
