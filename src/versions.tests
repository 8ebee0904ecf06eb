// These tests save a quiz's versions with the whole command.
import server/scenarios { CommandResult, main_host, read_file, run_command }
import ./main { with_tool }
import ./pages { Page }
import ./quizzes { Quiz }
import ./runs { expect_quiz, names_in, pages_in }
import ./samples { mixed }

test "four versions have a quiz, a key and a printed letter each, and one version replaces them"
    with scenarios {
  with_tool(() => {
    answers = """
      Quiz 7
      1. A B C D  trapezoid (pentagonal pyramid, easy)
      2. B D A C  trapezoid (square pyramid, easy)
      3. A D B C  trapezoid (square frustum, medium)
      4. C D A B  trapezoid (rectangular prism, hard)
      """
    expect run_command("week1 -s 7 -n 4 --versions 4") == CommandResult { stdout: answers + "\n" }
    expect names_in("week1").size == 8
    page = Page(Quiz { ..mixed(7, 4), versions: 4 }, 1)
    for version in 1..=4 {
      expect read_file("week1/quiz-v{version}-1.svg") == page.quiz_svg(version)
      expect read_file("week1/key-v{version}-1.svg") == page.key_svg(version)
    }

    single = CommandResult { stdout: "Quiz 7\n1. A  trapezoid (pentagonal pyramid, easy)\n" }
    expect run_command("week1 -s 7 -n 1 --versions 1") == single
    expect names_in("week1") == ["key-1.svg", "quiz-1.svg"]
    expect run_command("plain -s 7 -n 1") == single and pages_in("plain") == pages_in("week1")
  })
}

test "every page of a longer quiz is saved in every version, under its grade and title"
    with scenarios {
  with_tool(() => {
    answers = """
      -- Unit 4 --
      Quiz 5
      1. D A B  quadrilateral (regular octahedron, medium)
      2. D B C  scalene triangle (regular tetrahedron, medium)
      3. D C A  trapezoid (triangular prism, medium)
      4. A B C  quadrilateral (pentagonal prism, medium)
      5. A C D  hexagon (hexagonal prism, medium)
      6. A D B  parallelogram (cube, medium)
      7. C D A  trapezoid (square pyramid, medium)
      8. A C D  rectangle (rectangular prism, medium)
      9. A D B  isosceles triangle (triangular bipyramid, medium)
      10. D A B  quadrilateral (square frustum, medium)
      11. D B C  rectangle (cube with a pyramid roof, medium)
      12. B A C  pentagon (pentagonal pyramid, medium)
      13. D A B  pentagon (hexagonal pyramid, medium)
      14. C A B  parallelogram (cube with a pyramid roof, medium)
      """
    expect_quiz(
      "week1",
      "-s 5 -n 14 --grade medium --versions 3 --title '-- Unit 4 --'",
      answers,
      24,
    )
  })
}

test "a page's answers aren't printed until it's saved in every version" with scenarios {
  with_tool(() => {
    main_host().edit_disk(disk => { disk.denied = ["out/key-v2-2.svg"] })
    failed = run_command("out -s 1 -n 5 --versions 2")
    whole = run_command("whole -s 1 -n 5 --versions 2")
    expect failed.exit_code == 1 and failed.stdout.lines() == whole.stdout.lines()[..1 + 4]
  })
}
