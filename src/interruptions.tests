// A save can fail, be stopped, meet another run, or have its folder changed under it.
import io
import sim
import server/scenarios {
  check_concurrent, main_host, read_file, run_command, set_disk_fault, write_file,
}
import ./main { with_tool }
import ./runs { drawing, footer_of, make_link, names_in, pages_in, saved }

test "it says so if it can't save" with scenarios {
  with_tool(() => {
    write_file("taken", "a file")
    failed = run_command("taken")
    expect failed.exit_code == 1 and failed.stdout == "" and failed.stderr.contains("taken")
  })
}

test "pages that were saved before a failure stay, and only their answers are printed"
    with scenarios {
  with_tool(() => {
    main_host().edit_disk(disk => { disk.denied = ["out/key-2.svg"] })
    failed = run_command("out -s 1 -n 9")
    expect failed.exit_code == 1 and failed.stderr.contains("key-2.svg")
    expect failed.stdout.lines() == run_command("whole -s 1 -n 9").stdout.lines()[..1 + 4]
    for name in ["quiz-1.svg", "key-1.svg"] {
      expect read_file("out/{name}") is some(page) and page == read_file("whole/{name}")
    }
  })
}

test "a save that fails doesn't leave the old key beside the new quiz" with scenarios {
  with_tool(() => {
    expect run_command("out -s 1 -n 12").exit_code == 0
    set_disk_fault(:error_after(6))  // This many syncs get past the first page, but not the second.
    expect run_command("out -s 2 -n 12").exit_code == 1
    expect read_file("out/quiz-1.svg") is some(page) and page.contains("Quiz 2 ")
    expect read_file("out/key-2.svg") is none and read_file("out/key-3.svg") is none
  })
}

// Returns the footers of the folder's pages without their versions, which leaves the quiz that
// they're from. A stopped save can also leave a hidden file, which is no page.
fn quizzes_in(folder: Path) -> Set<Text> {
  names = names_in(folder).filter(name => not name.starts_with("."))
  Set.of(names.map(name => {
    parts = footer_of(saved("{folder}/{name}")).split_text(" · ")
    parts.filter(part => not part.starts_with("version ")).join(" · ")
  }))
}

fn expect_one_quiz_after_faults(before: Str, after: Str) {
  expect run_command("out -s 1 {before}").exit_code == 0
  simulate(() => { _ = run_command("out -s 2 {after}") })
  left = quizzes_in("out")
  expect left.size <= 1
  expect left.all(quiz => quiz.starts_with("Quiz 1 ") or quiz.starts_with("Quiz 2 "))
}

test "whatever stops a save, the folder's pages are all of one quiz" with scenarios {
  with_tool(() => expect_one_quiz_after_faults("-n 1 --versions 3", "-n 1 --versions 2"))
}

test "the run after a stopped save leaves only its own quiz" with scenarios {
  with_tool(() => {
    expect_one_quiz_after_faults("-n 9", "-n 5")
    expect run_command("out -s 3 -n 5").exit_code == 0
    expect quizzes_in("out") == Set.of(["Quiz 3 · 5 questions · mixed grades"])
  })
}

test "two runs at once leave one whole quiz, whatever versions and titles they have"
    with scenarios {
  (first, second) =
    each(("-n 5", "-n 1"), ("-n 1 --versions 2", "-n 1"), ("-n 1 --title A", "-n 1 --title B"))

  with_tool(() => check_concurrent("out -s 1 {first}", "out -s 2 {second}"))
}

test "a drawing that's saved while a run is under way isn't overwritten" with scenarios {
  with_tool(() => {
    var operation = 1
    loop {
      (folder, path) = ("out{operation}", "out{operation}/key-1.svg")
      (ran, was_free) = sim.pause_at_file_operation(
        operation,
        1m,
        () => run_command("{folder} -s 1 -n 1"),
        _ => {
          is_free = read_file(path) is none
          if is_free { write_file(path, drawing) }
          is_free
        },
      )

      if was_free != true { break }
      expect ran.exit_code == 1 and read_file(path) == drawing
      operation += 1
    }
  })
}

fn move(from: Path, to: Path) {
  main_host().run_function(() => { expect io.rename(from, to) succeeds })
}

test "whenever its folder is replaced, a save finishes in one folder and leaves the other alone"
    with scenarios {
  with_tool(() => {
    is_link = each(false, true)
    whole = run_command("fresh -s 1 -n 1")
    var operation = 1
    loop {
      here: Path = "try{operation}"
      expect run_command("{here}/first -s 2 -n 5").exit_code == 0
      expect run_command("{here}/second -s 3 -n 5").exit_code == 0
      (first, second) = (pages_in("{here}/first"), pages_in("{here}/second"))
      if is_link { make_link("first", "{here}/w") } else { move("{here}/first", "{here}/w") }

      (ran, had_begun) = sim.pause_at_file_operation(
        operation,
        1m,
        () => run_command("{here}/w -s 1 -n 1"),
        _ => {
          has_begun = pages_in("{here}/w") != first
          move("{here}/w", if is_link { "{here}/old-link" } else { "{here}/first" })
          if is_link { make_link("second", "{here}/w") } else { move("{here}/second", "{here}/w") }
          has_begun
        },
      )

      if had_begun is none { break }

      // A run that has changed nothing yet may begin in the second folder.
      after = (pages_in("{here}/first"), pages_in("{here}/w"))
      expect after == (pages_in("fresh"), second)
        or (had_begun == false and after == (first, pages_in("fresh")))
      expect ran == whole
      operation += 1
    }

    expect operation > 10
  })
}

test "a save whose folder is removed says so, and leaves the one that takes its place alone"
    with scenarios {
  with_tool(() => {
    expect run_command("other -s 2 -n 1").exit_code == 0
    other = pages_in("other")
    first = scenarios.start_command("week1 -s 1 -n 12")
    while read_file("week1/key-1.svg") is none { scenarios.wait(1ms) }
    first.signal(:stop)
    main_host().run_function(() => { expect io.remove_tree("week1") succeeds })
    move("other", "week1")
    first.signal(:cont)
    expect first.wait_for_exit(1m) == 1 and first.stderr().contains("no such file or folder")
    expect pages_in("week1") == other
  })
}
