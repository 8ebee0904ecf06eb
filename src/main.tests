// These tests run the real main on a simulated machine.
import server/scenarios {
  CommandResult, read_file, read_file_bytes, remove_file, run_command, write_file,
}
import ./drawings { Drawing }
import ./runs { drawing, expect_refused, names_in, pages_in, saved }
import ./samples { items, measure, mixed }

pub fn with_tool(scene: fn()) { scenarios.run(main, autostart: false, scene) }

test "a seed always gives the same answers" with scenarios {
  with_tool(() => {
    answers = """
      Quiz 7
      1. A  trapezoid (pentagonal pyramid, easy)
      2. B  quadrilateral (square pyramid, medium)
      3. C  pentagon (square frustum, hard)
      """
    expect run_command("out --seed 7 -n 3") == CommandResult { stdout: answers + "\n" }
  })
}

test "the printed answers are what's measured on each cut" with scenarios {
  with_tool(() => {
    var expected = "Quiz 11\n"
    for item in items(mixed(11, 39)) {
      facts = measure(item)
      expected += "{item.number}. {facts.letter}  {facts.shape} ({item.kind.title}, {facts.grade})\n"
    }

    expect run_command("out --seed 11 -n 39") == CommandResult { stdout: expected }
  })
}

test "without a seed, it prints the one that it chose" with scenarios {
  with_tool(() => {
    first = run_command("out -n 2")
    seed = first.stdout.lines()[0].trim_prefix("Quiz ")
    expect run_command("out -n 2 --seed {seed}") == first
  })
}

test "by default it asks eight questions, with a new seed" with scenarios {
  with_tool(() => {
    (first, second) = (run_command("out").stdout.lines(), run_command("out").stdout.lines())
    expect first.size == 1 + 8 and first[0] != second[0]
  })
}

test "neither repeating a solid nor the order of solids changes the quiz" with scenarios {
  with_tool(() => {
    expect run_command("out -s 1 -n 4 --solid house --solid cube --solid house")
      == run_command("out -s 1 -n 4 --solid cube --solid house")
  })
}

test "the smallest and the largest seeds work" with scenarios {
  with_tool(() => {
    for seed in [Int.min_value(), -1, 0, Int.max_value()] {
      ran = run_command("out -n 1 --seed={seed}")
      expect ran.exit_code == 0 and ran.stdout.starts_with("Quiz {seed}\n1. ")
    }
  })
}

test "it keeps to the grade and the solids that are asked for" with scenarios {
  with_tool(() => {
    printed = run_command("out -s 1 -n 6 --grade hard --solid cube --solid square-pyramid").stdout
    expect printed.count("(cube, hard)") == 3 and printed.count("(square pyramid, hard)") == 3
  })
}

test "wrong options are refused" with scenarios {
  with_tool(() => {
    for arguments in [
      "-n 0", "-n -1", "--seed x", "--grade brutal", "--solid sphere", "--versions 0",
      "--versions 5",
    ] {
      refused = run_command("out {arguments}")
      expect refused.exit_code == 2 and refused.stdout == ""
    }
  })
}

test "a drawing isn't taken for a page because it has the quiz's title" with scenarios {
  with_tool(() => {
    options = "-s 7 --title 'Nets of a cube'"
    write_file("week1/quiz-2.svg", drawing)
    expect run_command("week1 {options} -n 1").exit_code == 0
    expect read_file("week1/quiz-2.svg") == drawing
    expect_refused("week1", "{options} -n 5", "quiz-2.svg")
  })
}

test "a file that isn't a drawing is left alone, even if it quotes a titled page's signature"
    with scenarios {
  with_tool(() => {
    quote = "<!-- A page made by slice, the maker of cross-section quizzes -->"
    write_file("week1/quiz-2.svg", quote)
    expect run_command("week1 -s 2 -n 1").exit_code == 0
    expect read_file("week1/quiz-2.svg") == quote
    expect_refused("week1", "-s 2 -n 5", "quiz-2.svg")
  })
}

test "a drawing isn't taken for a page because its title begins like a page's" with scenarios {
  with_tool(() => {
    cones = "<svg xmlns='http://www.w3.org/2000/svg'><title>What the Slice Shows Us About Cones</title><circle r='9'/></svg>\n"
    for name in ["quiz-1.svg", "quiz-9.svg"] { write_file("week1/{name}", cones) }
    expect_refused("week1", "-s 1 -n 4", "quiz-1.svg")
  })
}

test "a poster with pages pasted inside it, or a text that quotes one, is left alone"
    with scenarios {
  with_tool(() => {
    contents = each(
      "<svg xmlns='http://www.w3.org/2000/svg'><title>Poster</title><svg><title>What the Slice Shows</title></svg><svg><title>Period 3</title><!-- A page made by slice, the maker of cross-section quizzes --></svg></svg>\n",
      "A page begins with <svg><title>What the Slice Shows</title>, or has <!-- A page made by slice, the maker of cross-section quizzes -->\n",
    )

    write_file("week1/key-2.svg", contents)
    expect run_command("week1 -s 7 -n 4").exit_code == 0
    expect read_file("week1/key-2.svg") == contents
    expect_refused("week1", "-s 7 -n 5", "key-2.svg")
  })
}

test "an old key is removed even if its title has gained an attribute" with scenarios {
  with_tool(() => {
    expect run_command("week1 -s 1 -n 8").exit_code == 0
    key = saved("week1/key-2.svg")
    write_file("week1/key-2.svg", key.replace("<title>", `<title id="t1">`))
    expect run_command("week1 -s 2 -n 4").exit_code == 0
    expect names_in("week1") == ["key-1.svg", "quiz-1.svg"]
  })
}

test "a page is replaced even if it's cut short, or an editor has saved it another way"
    with scenarios {
  with_tool(() => {
    write_file(
      "week1/quiz-1.svg",
      "<svg xmlns='http://www.w3.org/2000/svg'><title id='t1'>Period 3</title>\n<!-- A page made by slice, the maker of cross-section quizzes -->\n<text x='8",
    )

    write_file(
      "week1/key-1.svg",
      "<?xml version='1.0' encoding='utf-8'?>\n<ns0:svg xmlns:ns0='http://www.w3.org/2000/svg'><ns0:defs/>\n<ns0:title\n  id='t1'>What the Slice Shows: Key</ns0:title></ns0:svg>\n",
    )

    write_file(
      "week1/quiz-2.svg",
      "<svg xmlns='http://www.w3.org/2000/svg'><title id=\"t1\">What the Slice Shows</title><circle r='9'/></svg>\n",
    )

    expect run_command("week1 -s 7 -n 4") == run_command("fresh -s 7 -n 4")
    expect pages_in("week1") == pages_in("fresh")
  })
}

test "however near to a page a file is, a run removes or replaces it just if it is one" (
  needed: Drawing,
  others: [Drawing; 8],
) with scenarios {
  set_time_limit(120s)
  with_tool(() => {
    for at, other in others { write_file("week1/key-{at + 2}.svg", other.file()) }
    write_file("week1/quiz-1.svg", needed.file())
    if not needed.is_page() {
      expect_refused("week1", "-s 7 -n 1", "quiz-1.svg")
      remove_file("week1/quiz-1.svg")
    }

    expect run_command("week1 -s 7 -n 1").exit_code == 0
    expect read_file("week1/quiz-1.svg") == Page(mixed(7, 1), 1).quiz_svg(1)
    for at, other in others {
      expect read_file_bytes("week1/key-{at + 2}.svg")
        == if other.is_page() { none } else { other.file() }
    }
  })
}
