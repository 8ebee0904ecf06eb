// A new quiz replaces the old one's pages, and leaves the rest of its folder alone.
// in_the_way.tests has the runs that are refused, and interruptions.tests those that are disturbed.
import server/scenarios { CommandResult, read_file, remove_file, run_command, write_file }
import ./main { with_tool }
import ./runs { FewPages, names_in, pages_in, saved }

test "it saves a page for every four questions, and a seed repeats them" with scenarios {
  with_tool(() => {
    expect run_command("a/b -s 2 -n 5").exit_code == 0 and run_command("c -s 2 -n 5").exit_code == 0
    for name in ["quiz-1.svg", "quiz-2.svg", "key-1.svg", "key-2.svg"] {
      expect read_file("a/b/{name}") is some(page) and page.starts_with("<svg ")
      expect read_file("a/b/{name}") == read_file("c/{name}")
    }

    expect read_file("c/quiz-3.svg") is none
  })
}

test "a folder's path can end in a slash or a dot" with scenarios {
  with_tool(() => {
    expect run_command("week1{each("/", "/.", "/./")} -s 1 -n 1") == run_command("fresh -s 1 -n 1")
    expect pages_in("week1") == pages_in("fresh")
  })
}

test "the default quiz takes four files, in a folder that's made for it" with scenarios {
  with_tool(() => {
    answers = """
      Quiz 7
      1. A  trapezoid (pentagonal pyramid, easy)
      2. B  trapezoid (square pyramid, easy)
      3. B  trapezoid (square frustum, easy)
      4. D  rectangle (rectangular prism, medium)
      5. A  rectangle (cube, medium)
      6. D  hexagon (hexagonal prism, medium)
      7. A  hexagon (cube with a pyramid roof, hard)
      8. C  scalene triangle (triangular prism, hard)
      """
    expect run_command("week1/. -s 7") == CommandResult { stdout: answers + "\n" }
    expect names_in("week1") == ["key-1.svg", "key-2.svg", "quiz-1.svg", "quiz-2.svg"]
  })
}

test "a shorter quiz leaves no pages of the one before, and other files alone" with scenarios {
  with_tool(() => {
    expect run_command("out -s 1 -n 12").exit_code == 0
    write_file("out/quiz-notes.svg", "mine")
    expect run_command("out -s 2 -n 4").exit_code == 0
    for name in ["quiz-2", "quiz-3", "key-2", "key-3"] {
      expect read_file("out/{name}.svg") is none
    }

    expect read_file("out/key-1.svg") is some(page) and page.contains("Quiz 2 ")
    expect read_file("out/quiz-notes.svg") == "mine"
  })
}

test "a quiz leaves no page of the one before, whatever versions or titles they have"
    with scenarios {
  with_tool(() => {
    (before, after) = if each(true, false) {
      ("--versions {each(1, 2, 4)}", "--versions {each(1, 2, 3)}")
    } else {
      (each("", "--title A"), each("", "--title A", "--title B"))
    }

    expect run_command("week1 -s 1 -n 5 {before}").exit_code == 0
    expect run_command("week1 -s 2 -n 1 {after}").exit_code == 0
    expect run_command("fresh -s 2 -n 1 {after}").exit_code == 0
    expect pages_in("week1") == pages_in("fresh")
  })
}

test "old pages are removed even if one before them is missing" with scenarios {
  with_tool(() => {
    expect run_command("out -s 1 -n 16").exit_code == 0
    remove_file("out/quiz-2.svg")
    remove_file("out/key-3.svg")
    expect run_command("out -s 2 -n 4").exit_code == 0
    for name in ["quiz-3", "quiz-4", "key-2", "key-4"] {
      expect read_file("out/{name}.svg") is none
    }
  })
}

test "files that are only named like pages are left alone" with scenarios {
  with_tool(() => {
    expect run_command("out -s 1 -n 1").exit_code == 0
    names = ["quiz-02.svg", "quiz-+2.svg", "quiz-0.svg", "key-2.svg.bak", "key-2.png", "map-2.svg"]
    contents = each("mine", saved("out/quiz-1.svg"))
    for name in names { write_file("out/{name}", contents) }
    expect run_command("out -s 2 -n 1").exit_code == 0
    for name in names { expect read_file("out/{name}") == contents }
  })
}

test "a page that's renamed is kept, unless its new name has v1 to v4" with scenarios {
  with_tool(() => {
    expect run_command("out -s 1 -n 1").exit_code == 0
    page = saved("out/quiz-1.svg")
    endings = ["v0-1", "v5-1", "v02-1", "v+2-1", "2-1", "vv2-1", "v2-0", "v2-01", "v2", "v2-1-1"]
    names = endings.map(ending => "quiz-{ending}.svg") + ["my-quiz-1.svg", "key-v2-1.svg.bak"]
    for name in names { write_file("out/{name}", page) }
    write_file("out/key-v4-9.svg", page)
    expect run_command("out -s 2 -n 1 --versions 2").exit_code == 0
    for name in names { expect read_file("out/{name}") == page }
    expect read_file("out/key-v4-9.svg") is none
  })
}

test "a drawing of the user's own is left alone, even if it has a later page's name"
    with scenarios {
  with_tool(() => {
    write_file("out/key-2024.svg", "<svg><title>My house key</title></svg>")
    expect run_command("out -s 1 -n 1").exit_code == 0
    expect read_file("out/key-2024.svg") == "<svg><title>My house key</title></svg>"
  })
}

test "a folder with a page's name is left alone, and doesn't keep old pages from going"
    with scenarios {
  with_tool(() => {
    expect run_command("out -s 1 -n 8").exit_code == 0
    write_file("out/key-8.svg/mine", "mine")
    expect run_command("out -s 2 -n 1").exit_code == 0
    expect read_file("out/key-8.svg/mine") == "mine" and read_file("out/quiz-2.svg") is none
  })
}

test "of the files that a new quiz has no use for, just the old pages go" (
  old_pages: FewPages,
  new_pages: FewPages,
  drawings: [(Bool, u8, Text); 3],
) with scenarios {
  with_tool(() => {
    expect run_command("out -s 1 -n {4 * old_pages - 3}").exit_code == 0
    var mine = Map<Text, Text>()
    for (is_key, gap, contents) in drawings {
      mine["out/{if is_key { "key" } else { "quiz" }}-{new_pages + 1 + gap}.svg"] = contents
    }

    for path, contents in mine { write_file(path, contents) }
    expect run_command("out -s 2 -n {4 * new_pages - 3}").exit_code == 0
    for path, contents in mine { expect read_file(path) == contents }
    for number in new_pages + 1..=old_pages {
      for path in ["out/quiz-{number}.svg", "out/key-{number}.svg"] {
        expect mine.has(path) or read_file(path) is none
      }
    }
  })
}
