// These tests save a quiz's versions with the whole command.
import server/scenarios { CommandResult, main_host, read_file, run_command }
import ./main { with_tool }
import ./pages { Page }
import ./quizzes { Quiz }
import ./runs { names_in, pages_in }
import ./samples { mixed }

test "four versions have a quiz, a key and a printed letter each, and one version replaces them"
    with scenarios {
  with_tool(() => {
    answers = """
      Quiz 7
      1. A B C D  trapezoid (pentagonal pyramid, easy)
      2. B D A C  trapezoid (square pyramid, easy)
      3. A D B C  trapezoid (square frustum, medium)
      4. C D A B  trapezoid (rectangular prism, hard)
      """
    expect run_command("week1 -s 7 -n 4 --versions 4") == CommandResult { stdout: answers + "\n" }
    expect names_in("week1").size == 8
    page = Page(Quiz { ..mixed(7, 4), versions: 4 }, 1)
    for version in 1..=4 {
      expect read_file("week1/quiz-v{version}-1.svg") == page.quiz_svg(version)
      expect read_file("week1/key-v{version}-1.svg") == page.key_svg(version)
    }

    single = CommandResult { stdout: "Quiz 7\n1. A  trapezoid (pentagonal pyramid, easy)\n" }
    expect run_command("week1 -s 7 -n 1 --versions 1") == single
    expect names_in("week1") == ["key-1.svg", "quiz-1.svg"]
    expect run_command("plain -s 7 -n 1") == single and pages_in("plain") == pages_in("week1")
  })
}

test "a page's answers aren't printed until it's saved in every version" with scenarios {
  with_tool(() => {
    main_host().edit_disk(disk => { disk.denied = ["out/key-v2-2.svg"] })
    failed = run_command("out -s 1 -n 5 --versions 2")
    whole = run_command("whole -s 1 -n 5 --versions 2")
    expect failed.exit_code == 1 and failed.stdout.lines() == whole.stdout.lines()[..1 + 4]
  })
}
