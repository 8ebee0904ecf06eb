// A run is refused if something that isn't an old page has a name that the new quiz needs.
import file_details
import server/scenarios {
  CommandResult, main_host, read_file, remove_file, run_command, write_file,
}
import ./main { with_tool }
import ./runs { FewPages, drawing, expect_refused, footer_of, make_link, saved, snapshot }

test "a drawing with a name that the quiz needs is in the way" with scenarios {
  with_tool(() => {
    write_file("week1/quiz-1.svg", drawing)
    expect_refused("week1", "-s 1 -n 4", "quiz-1.svg")
  })
}

test "a drawing is only in the way of a quiz that's long enough to need its name" with scenarios {
  with_tool(() => {
    write_file("week1/key-2.svg", drawing)
    answers = """
      Quiz 7
      1. A  trapezoid (pentagonal pyramid, easy)
      2. B  trapezoid (square pyramid, easy)
      3. A  trapezoid (square frustum, medium)
      4. C  trapezoid (rectangular prism, hard)
      """
    expect run_command("week1 -s 7 -n 4") == CommandResult { stdout: answers + "\n" }
    expect_refused("week1", "-s 8 -n 5", "key-2.svg")
    for name in ["quiz-1.svg", "key-1.svg"] {
      expect footer_of(saved("week1/{name}")) == "Quiz 7 · 4 questions · mixed grades"
    }
  })
}

test "a folder is in the way, and the old quiz stays whole" with scenarios {
  with_tool(() => {
    if each(false, true) { expect run_command("week1 -s 1 -n 4").exit_code == 0 }
    write_file("week1/quiz-2.svg/notes.txt", "Bring the clay.\n")
    expect_refused("week1", "-s 7", "quiz-2.svg")
  })
}

test "a link is in the way, wherever it points" with scenarios {
  with_tool(() => {
    expect run_command("week1 -s 1 -n 1").exit_code == 0
    expect run_command("week2 -s 2 -n 1").exit_code == 0
    targets: List<Path> = ["quiz-1.svg", "../week2/quiz-1.svg", "../week2", "gone", "quiz-2.svg"]
    make_link(targets[each(0..5)], "week1/quiz-2.svg")
    expect_refused("week1", "-s 7", "quiz-2.svg")
  })
}

test "the longest quiz is refused at once if its last page's name is taken" with scenarios {
  with_tool(() => {
    write_file("week1/key-2305843009213693952.svg", drawing)
    expect_refused("week1", "-n {Int.max_value()}", "key-2305843009213693952.svg")
  })
}

test "the first thing in the way is named, by page number and with the quiz before the key"
    with scenarios {
  with_tool(() => {
    write_file("week1/key-9.svg", "")
    write_file("week1/key-10.svg", drawing)
    write_file("week1/quiz-10.svg", drawing)
    expect_refused("week1", "-s 7 -n 40", "key-9.svg")
    remove_file("week1/key-9.svg")
    expect_refused("week1", "-s 7 -n 40", "quiz-10.svg")
  })
}

test "the first thing in the way is named by version, and only names that are needed count"
    with scenarios {
  with_tool(() => {
    in_the_way = ["key-v1-2.svg", "quiz-v2-1.svg", "key-v2-1.svg", "quiz-v2-2.svg"]
    unneeded = ["quiz-1.svg", "quiz-v1-3.svg", "quiz-v3-1.svg"]
    for name in in_the_way[..] + unneeded { write_file("week1/{name}", drawing) }
    for name in in_the_way {
      expect_refused("week1", "-s 7 -n 5 --versions 2", name)
      remove_file("week1/{name}")
    }

    expect run_command("week1 -s 7 -n 5 --versions 2").exit_code == 0
    for name in unneeded { expect read_file("week1/{name}") == drawing }

    // A quiz with one version has no use for v1's names.
    remove_file("week1/quiz-1.svg")
    expect run_command("week1 -s 7 -n 9").exit_code == 0
    expect read_file("week1/quiz-v1-3.svg") == drawing
  })
}

test "a name in another case is in the way just if the disk ignores case" with scenarios {
  with_tool(() => {
    ignores_case = each(true, false)
    main_host().edit_disk(disk => { disk.ignores_case = ignores_case })
    expect run_command("week1 -s 1 -n 1").exit_code == 0
    contents = each("mine", saved("week1/quiz-1.svg"))
    write_file("week1/Quiz-2.SVG", contents)
    if ignores_case {
      expect_refused("week1", "-s 2 -n 5", "quiz-2.svg")
    } else {
      expect run_command("week1 -s 2 -n 5").exit_code == 0
    }

    expect read_file("week1/Quiz-2.SVG") == contents
  })
}

test "a version's name in another case is in the way if the disk ignores case" with scenarios {
  with_tool(() => {
    main_host().edit_disk(disk => { disk.ignores_case = true })
    write_file("week1/Key-V2-1.svg", drawing)
    expect_refused("week1", "-s 7 -n 1 --versions 2", "key-v2-1.svg")
  })
}

test "a file that can't be read stops a run while the old quiz is whole" with scenarios {
  with_tool(() => {
    expect run_command("week1 -s 1 -n 1").exit_code == 0
    write_file("week1/quiz-2.svg", drawing)
    main_host().run_function(() => { expect file_details.chmod("week1/quiz-2.svg", 0) succeeds })
    expect_refused("week1", "-s 2 -n 5", "quiz-2.svg")

    // A shorter quiz doesn't need the name, but can't tell that it's no page of the old one.
    before = snapshot("week1")
    failed = run_command("week1 -s 2 -n 1")
    expect failed.exit_code == 1 and failed.stderr.contains("quiz-2.svg\": access is denied")
    expect snapshot("week1") == before
  })
}

test "what's in the way is named before an unreadable file, which still stops the run"
    with scenarios {
  with_tool(() => {
    unneeded = each("quiz-1.svg", "key-v1-2.svg", "key-v3-1.svg")
    for name in [unneeded, "key-v2-1.svg"] { write_file("week1/{name}", drawing) }
    main_host().run_function(() => { expect file_details.chmod("week1/{unneeded}", 0) succeeds })
    expect_refused("week1", "-s 7 -n 1 --versions 2", "key-v2-1.svg")

    remove_file("week1/key-v2-1.svg")
    before = snapshot("week1")
    failed = run_command("week1 -s 7 -n 1 --versions 2")
    expect failed.exit_code == 1 and failed.stderr.contains("{unneeded}\": access is denied")
    expect snapshot("week1") == before
  })
}

type Thing = file(Text) | folder | link | broken_link
type Things = List<(FewPages, Bool, Thing)> where it.size <= 3

test "a run replaces the old quiz or changes nothing, and never touches anything else" (
  old_pages: FewPages,
  new_pages: FewPages,
  things: Things,
) with scenarios {
  with_tool(() => {
    expect run_command("week1 -s 1 -n {4 * old_pages - 3}").exit_code == 0
    var mine = Map<Text, Thing>()
    for (number, is_key, thing) in things {
      mine["{if is_key { "key" } else { "quiz" }}-{number}.svg"] = thing
    }

    for name, thing in mine {
      if read_file("week1/{name}") is not none { remove_file("week1/{name}") }
      match thing {
        :file(contents) => write_file("week1/{name}", contents)
        :folder => write_file("week1/{name}/notes.txt", "mine")
        :link => make_link("key-1.svg", "week1/{name}")
        :broken_link => make_link("gone", "week1/{name}")
      }
    }

    names = ["quiz-1.svg", "key-1.svg", "quiz-2.svg", "key-2.svg", "quiz-3.svg", "key-3.svg"]
    needed = names[..2 * new_pages]
    options = "-s 2 -n {4 * new_pages - 3}"
    if needed.first_where(name => mine.has(name)) is some(first) {
      expect_refused("week1", options, first)
    } else {
      kept = snapshot("week1").filter(((name, _, _)) => mine.has(name.cut('/').0))
      expect run_command("week1 {options}").exit_code == 0
      expect snapshot("week1").filter(((name, _, _)) => not needed.has(name)) == kept
      expect needed.all(
        name => read_file("week1/{name}") is some(page) and page.contains("Quiz 2 ")
      )
    }
  })
}
