// These tests and drawings.tests spell out a page's words for themselves. If they used the
// constants, a change that left saved pages unknown would pass.
import server/scenarios { read_file, read_file_bytes, remove_file, run_command, write_file }
import ./drawings { Drawing }
import ./main { with_tool }
import ./pages { Page }
import ./runs { expect_quiz, expect_refused, names_in, pages_in, saved }
import ./samples { mixed }

test "a file is a page just if its outermost element has a page's title or comment" (
  drawings: [Drawing; 8],
) {
  for drawing in drawings { expect is_page(drawing.file()) == drawing.is_page() }
}

test "a page is a page whatever follows" (drawings: [Drawing; 8], rest: List<u8>) {
  for drawing in drawings {
    if drawing.is_page() { expect is_page(drawing.ending_in(rest)) }
  }
}

test "no other file becomes a page by being cut short, or by having a page after its end" (
  drawing: Drawing,
) {
  if drawing.is_page() { return }
  file = drawing.file()
  for part in 0..200 { expect not is_page(file[..file.size * part / 200]) }
  expect not is_page(concat([file, "<svg><title>What the Slice Shows</title></svg>"]))
}

test is_page {
  "<!DOCTYPE svg [<?note it's > ?>]><svg><title>What the Slice Shows</title></svg>" => true
  "</g><svg><title>What the Slice Shows</title></svg>"                  => false
  "<svg><title>What the Slice Shows</title>"                            => true
  "<svg><title>What the Slice Shows"                                    => false
  "<svg><title>Poster</title><title>What the Slice Shows</title></svg>" => false
  "<svg/><title>What the Slice Shows</title>"                           => false
  "<svg><g><a></g></g><title>What the Slice Shows</title></svg>"        => false
  "<svg><title>What the Slice Shows&#;&#x110000;&#99999999999999999999;</title></svg>" => false
}

test "neither deep groups nor words that aren't UTF-8 hide a page's title" {
  groups = "<g>".repeat(100_000) + "</g>".repeat(100_000)
  expect is_page("<svg>{groups}<title>What the Slice Shows</title></svg>")
  expect is_page(concat(["<svg><desc>Zo", [0xe9], "</desc><title>What the Slice Shows</title>"]))
}

// The rest of these tests run the whole command on a folder that has such files.

test "an old key is removed even if its title has gained an attribute" with scenarios {
  with_tool(() => {
    expect run_command("week1 -s 1 -n 8").exit_code == 0
    key = saved("week1/key-2.svg")
    write_file("week1/key-2.svg", key.replace("<title>", `<title id="t1">`))
    expect run_command("week1 -s 2 -n 4").exit_code == 0
    expect names_in("week1") == ["key-1.svg", "quiz-1.svg"]
  })
}

test "a page is replaced even if it's cut short, or an editor has saved it another way"
    with scenarios {
  with_tool(() => {
    write_file(
      "week1/quiz-1.svg",
      "<svg xmlns='http://www.w3.org/2000/svg'><title id='t1'>Period 3</title>\n<!-- A page made by slice, the maker of cross-section quizzes -->\n<text x='8",
    )

    write_file(
      "week1/key-1.svg",
      "<?xml version='1.0' encoding='utf-8'?>\n<ns0:svg xmlns:ns0='http://www.w3.org/2000/svg'><ns0:defs/>\n<ns0:title\n  id='t1'>What the Slice Shows: Key</ns0:title></ns0:svg>\n",
    )

    write_file(
      "week1/quiz-2.svg",
      "<svg xmlns='http://www.w3.org/2000/svg'><title id=\"t1\">What the Slice Shows</title><circle r='9'/></svg>\n",
    )

    expect run_command("week1 -s 7 -n 4") == run_command("fresh -s 7 -n 4")
    expect pages_in("week1") == pages_in("fresh")
  })
}

test "a key is replaced even if it has gained a DOCTYPE, a comment and a reference" with scenarios {
  with_tool(() => {
    write_file(
      "week1/key-1.svg",
      "<!DOCTYPE svg PUBLIC '-//W3C//DTD SVG 1.1//EN' 'svg11.dtd'>\n<!-- Edited -->\n<svg xmlns='http://www.w3.org/2000/svg' id='a>b'><title>What the Slice Shows&#58; Key</title></svg>\n",
    )

    answers = """
      Quiz 7
      1. A  trapezoid (pentagonal pyramid, easy)
      2. B  quadrilateral (square pyramid, medium)
      """
    expect_quiz("week1", "-s 7 -n 2", answers, 2)
    expect saved("week1/key-1.svg") == Page(mixed(7, 2), 1).key_svg(1)
  })
}

test "a drawing isn't taken for a page because it has the quiz's title" with scenarios {
  with_tool(() => {
    options = "-s 7 --title 'Nets of a cube'"
    write_file("week1/quiz-2.svg", runs.drawing)
    expect run_command("week1 {options} -n 1").exit_code == 0
    expect read_file("week1/quiz-2.svg") == runs.drawing
    expect_refused("week1", "{options} -n 5", "quiz-2.svg")
  })
}

test "a drawing isn't taken for a page because its title begins like a page's" with scenarios {
  with_tool(() => {
    cones = "<svg xmlns='http://www.w3.org/2000/svg'><title>What the Slice Shows Us About Cones</title><circle r='9'/></svg>\n"
    for name in ["quiz-1.svg", "quiz-9.svg"] { write_file("week1/{name}", cones) }
    expect_refused("week1", "-s 1 -n 4", "quiz-1.svg")
  })
}

test "a drawing isn't taken for a page because its second title is a page's" with scenarios {
  with_tool(() => {
    poster = "<svg xmlns='http://www.w3.org/2000/svg'><title>Poster</title><title>What the Slice Shows: Key</title></svg>\n"
    write_file("week1/key-1.svg", poster)
    expect_refused("week1", "-s 7 -n 2", "key-1.svg")
  })
}

test "a file that isn't a drawing is left alone, even if it quotes the hidden comment"
    with scenarios {
  with_tool(() => {
    quote = "<!-- A page made by slice, the maker of cross-section quizzes -->"
    write_file("week1/quiz-2.svg", quote)
    expect run_command("week1 -s 2 -n 1").exit_code == 0
    expect read_file("week1/quiz-2.svg") == quote
    expect_refused("week1", "-s 2 -n 5", "quiz-2.svg")
  })
}

test "a poster with pages pasted inside it, or a text that quotes one, is left alone"
    with scenarios {
  with_tool(() => {
    contents = each(
      "<svg xmlns='http://www.w3.org/2000/svg'><title>Poster</title><svg><title>What the Slice Shows</title></svg><svg><title>Period 3</title><!-- A page made by slice, the maker of cross-section quizzes --></svg></svg>\n",
      "A page begins with <svg><title>What the Slice Shows</title>, or has <!-- A page made by slice, the maker of cross-section quizzes -->\n",
    )

    write_file("week1/key-2.svg", contents)
    expect run_command("week1 -s 7 -n 4").exit_code == 0
    expect read_file("week1/key-2.svg") == contents
    expect_refused("week1", "-s 7 -n 5", "key-2.svg")
  })
}

test "however near to a page a file is, a run removes or replaces it just if it is one" (
  needed: Drawing,
  others: [Drawing; 8],
) with scenarios {
  set_time_limit(120s)
  with_tool(() => {
    for at, other in others { write_file("week1/key-{at + 2}.svg", other.file()) }
    write_file("week1/quiz-1.svg", needed.file())
    if not needed.is_page() {
      expect_refused("week1", "-s 7 -n 1", "quiz-1.svg")
      remove_file("week1/quiz-1.svg")
    }

    expect run_command("week1 -s 7 -n 1").exit_code == 0
    expect read_file("week1/quiz-1.svg") == Page(mixed(7, 1), 1).quiz_svg(1)
    for at, other in others {
      expect read_file_bytes("week1/key-{at + 2}.svg")
        == if other.is_page() { none } else { other.file() }
    }
  })
}
