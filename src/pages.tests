import ./samples { mixed }

test "every question is on exactly one page, in order" {
  quiz = mixed(1, each(1, 4, 5, 9))
  pages = List.filled_by(page_count(quiz), at => Page(quiz, at + 1))
  expect pages.all(page => 1 <= page.items.size <= 4)
  expect pages.flat_map(page => page.items.map(item => item.number))
    == List.filled_by(quiz.count, at => at + 1)
}

test "the quiz draws the right choice just like the wrong ones" {
  drawn = Page(mixed(1, 6), 2).quiz_svg()
  expect drawn.count("class='card'") == 8 and drawn.count("class='choice' fill='#ffe2a0'") == 8
  expect drawn.contains(">5. ") and drawn.contains("Page 2 of 2")
}

test "the key marks the answer, and explains each choice" (seed: Int) {
  page = Page(mixed(seed, 1), 1)
  question = page.items[0].question
  drawn = page.key_svg()
  expect drawn.count("class='right'") == 1
  expect drawn.contains("class='right' x='{card_left(question.answer)}'")
  expect drawn.contains(": {letter(question.answer)}, ")
  for position in 0..4 {
    words = question.choices[position].mistake?.explanation else "✓ the true shape"
    expect drawn.contains(caption(position, words).text())
  }
}
