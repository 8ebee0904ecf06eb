import ./catalog { Kind }
import ./recognition { is_page }
import ./samples { items, measure, mixed, words_in }

test "every question is on exactly one page, in order" {
  quiz = mixed(1, each(1, 4, 5, 9))
  pages = List.filled_by(page_count(quiz), at => Page(quiz, at + 1))
  expect pages.all(page => 1 <= page.items.size <= 4)
  expect pages.flat_map(page => page.items.map(item => item.number))
    == List.filled_by(quiz.count, at => at + 1)
}

test "the quiz draws the right choice just like the wrong ones" {
  drawn = Page(mixed(1, 6), 2).quiz_svg(1)
  expect drawn.count("class='card'") == 8 and drawn.count("class='choice' fill='#ffe2a0'") == 8
  expect drawn.contains(">5. ") and drawn.contains("Page 2 of 2")
}

test "the key marks the answer, and explains each choice" (seed: Int) {
  page = Page(mixed(seed, 1), 1)
  question = page.items[0].question
  drawn = page.key_svg(1)
  expect drawn.count("class='right'") == 1
  expect drawn.contains("class='right' x='{card_left(question.answer)}'")
  expect drawn.contains(": {letter(question.answer)}, ")
  for position in 0..4 {
    words = question.choices[position].mistake?.explanation else "✓ the true shape"
    expect drawn.contains(caption(position, words).text())
  }
}

table grade_label(grade: Str) -> Text {
  "easy"   => "easy ●○○"
  "medium" => "medium ●●○"
  "hard"   => "hard ●●●"
  else     => grade
}

fn title_of(item: Item) -> Text {
  "{item.number}. {item.kind.title[..1].upper_ascii()}{item.kind.title[1..]}"
}

test "a question gives its solid and its measured grade, and nothing more" (seed: Int) {
  for item in items(mixed(seed, 3)) {
    expect words_in(quiz_row(item).text())
      == [title_of(item), grade_label(measure(item).grade), "A", "B", "C", "D"]
  }
}

test "the key gives the measured shape, grade, tilt and counts" (seed: Int) {
  for item in items(mixed(seed, 3)) {
    facts = measure(item)
    sheet = match facts.tilt {
      0 => "The level sheet"
      90 => "The upright sheet"
      else => "The sheet, at {facts.tilt}° from level,"
    }

    (crossed, faces) = (facts.faces_crossed, item.question.cut.solid.faces.size)
    [heading, grade, reason, ..] = words_in(key_row(item).text()) else panic("a row has words")
    expect heading == "{title_of(item)}: {facts.letter}, {facts.shape}"
    expect grade == grade_label(facts.grade)
    expect reason == "{sheet} crosses {crossed} of {faces} faces, so the cut has {crossed} sides."
  }
}

test "a quiz and its key say which quiz and which page they are" {
  page = Page(mixed(12, 9), 2)
  expect words_in(page.quiz_svg(1))[0] == "What the Slice Shows"
  expect words_in(page.key_svg(1))[0] == "What the Slice Shows: Key"
  for drawn in [page.quiz_svg(1), page.key_svg(1)] {
    expect words_in(drawn).last_items(2) == ["Quiz 12 · 9 questions · mixed grades", "Page 2 of 3"]
  }

  single = Page(Quiz { ..mixed(-3, 1), grade: :hard }, 1)
  expect words_in(single.quiz_svg(1)).last_items(2)
    == ["Quiz -3 · 1 question · hard", "Page 1 of 1"]
}

test "each version's quiz and key say which version they are, at the top and in the footer" {
  (page, version) = (Page(Quiz { ..mixed(7, 8), versions: 3 }, 2), each(1, 2, 3))
  for drawn in [page.quiz_svg(version), page.key_svg(version)] {
    expect words_in(drawn)[1] == "Version {version}"
    expect words_in(drawn).last_items(2)
      == ["Quiz 7 · version {version} of 3 · 8 questions · mixed grades", "Page 2 of 2"]
  }
}

test "version 1 is the plain quiz with two labels" {
  (plain, page) = (Page(mixed(7, 4), 1), Page(Quiz { ..mixed(7, 4), versions: 2 }, 1))
  label = page.version_label(1)
  for (drawn, expected) in [
    (page.quiz_svg(1), plain.quiz_svg(1)),
    (page.key_svg(1), plain.key_svg(1)),
  ] {
    expect drawn.replace(label.text(), "").replace(" · version 1 of 2", "") == expected
  }
}

test "a version's quiz and key both have that version's order" {
  (page, version) = (Page(Quiz { ..mixed(7, 8), versions: 4 }, 2), each(2, 3, 4))
  for item in page.items {
    expect page.quiz_svg(version).contains(quiz_row(item.in_version(version)).text())
    expect page.key_svg(version).contains(key_row(item.in_version(version)).text())
  }
}

test "a footer that names no solids keeps to one line, however long its numbers are" {
  quiz = mixed(Int.min_value(), Int.max_value())
  ending = """
    </g>
    <text class='small' x='8' y='1006'>Quiz -9223372036854775808 · 9,223,372,036,854,775,807 questions · mixed grades</text>
    <text class='small' x='752' y='1006' text-anchor='end'>Page 2305843009213693952 of 2305843009213693952</text>
    </svg>
    """
  expect Page(quiz, page_count(quiz)).quiz_svg(1).ends_with(ending + "\n")
}

// These are Helvetica's and Arial's, in thousandths of the font's size.
table glyph_width(glyph: Char) -> Int {
  'i' or 'l'                             => 222
  ' ' or ',' or ':' or '·' or 'f' or 't' => 278
  '-' or 'r'                             => 333
  'c' or 's' or 'v' or 'x' or 'y' or 'z' => 500
  'P'                                    => 667
  'Q'                                    => 778
  'm'                                    => 833
  else                                   => 556
}

fn small_width(words: Str) -> Int {
  (11 * words.char_list().sum(glyph => glyph_width(glyph))).ceil_div(1000)
}

test "whichever solids a footer names, it's whole, on the page and clear of the page's number" {
  (seed, count, versions) = each(
    (7, 8, 1),
    (Int.min_value(), 8, 1),
    (Int.min_value(), 1_000_000_000, 1),
    (7, 8, 4),
    (Int.min_value(), 8, 4),
    (Int.min_value(), 999_999, 4),
    (Int.min_value(), 1_000_000, 4),
  )

  version: Version? = if versions == 1 { none } else { versions }
  for chosen in 1..1 << Kind.all.size {
    kinds = Kind.all.filter(kind => (chosen >> Int(kind)) % 2 == 1)
    quiz = Quiz { ..mixed(seed, count), kinds, versions }
    texts = words_in(Page { quiz, number: page_count(quiz), items: [] }.footer(versions).text())
    lines = texts[..texts.size - 1]
    expect lines.size <= 2 and lines.join(" ") == quiz.description(version)
    expect small_width(lines[0]) <= 752 - 8
    expect small_width(texts.last_items(2).join("    ")) <= 752 - 8
  }
}

fn baselines(drawing: Html) -> List<Int> {
  drawing.text()
    .split_text("<text")
    .filter_map(tag => (try tag.cut_text(" y='").1).cut('\'').0.to_int())
}

test "a footer's two lines are clear of each other, the last row and the page's edge" {
  (ascent, descent) = (10, 3)
  page = Page(Quiz { ..mixed(7, 4), kinds: copy Kind.all[1..] }, 1)
  [upper, lower, _] = baselines(page.footer(1)) else panic("it has two lines and a page number")
  expect upper + descent <= lower - ascent and lower + descent <= 1016

  room = upper - ascent - (header_height + 3 * row_height)
  expect baselines(key_row(page.items[3])).all(baseline => baseline + descent < room)
  expect picture_middle.y + picture_room.y / 2.0 < F64(room)
}

test "a title heads each version's quiz and key, and is the page's own title" {
  (page, version) = (Page(Quiz { ..mixed(7, 5), versions: 2 }, each(1, 2)), each(1, 2))
  for (drawn, words) in [
    (page.quiz_svg(version, Title("Period 3")), "Period 3"),
    (page.key_svg(version, Title("Period 3")), "Period 3: Key"),
  ] {
    expect words_in(drawn)[0] == words and drawn.contains("<title>{words}</title>")
    expect not drawn.contains("What the Slice Shows")
  }
}

fn without_title(drawn: Str) -> List<Str> {
  starts = ["<title>", "<!--", "<text class='title'"]
  drawn.lines().filter(line => not starts.any(start => line.starts_with(start)))
}

test "with any title, a page is known for a page, and nothing else on it changes" (
  typed: Text,
  versions: Version,
) {
  title = Title(typed) catch _ { return }
  page = Page(Quiz { ..mixed(7, 1), versions }, 1)
  for (drawn, plain) in [
    (page.quiz_svg(versions, title), page.quiz_svg(versions)),
    (page.key_svg(versions, title), page.key_svg(versions)),
  ] {
    expect is_page(drawn) and without_title(drawn) == without_title(plain)
    expect drawn.count("<") == plain.count("<") + 1  // That's the hidden comment.
  }
}

test "a title can't add markup" {
  drawn = Page(mixed(7, 1), 1).quiz_svg(1, Title("</title><g>&amp;]]>"))
  escaped = "&lt;/title&gt;&lt;g&gt;&amp;amp;]]&gt;"
  expect words_in(drawn)[0] == escaped and drawn.contains("<title>{escaped}</title>")
}
