// These tests read the footers that the command saves. pages.tests measures how they're laid out.
import server/scenarios { run_command }
import ./catalog { Kind }
import ./grades { Grade }
import ./main { with_tool }
import ./runs { expect_quiz, footers_in, pages_in }
import ./versions { Version }

test "every footer names the solids that were asked for, once each and in the order of --help"
    with scenarios {
  with_tool(() => {
    cubes = """
      Quiz 7
      1. D  rectangle (cube, easy)
      2. C  rectangle (cube, easy)
      3. A  square (cube, easy)
      4. C  rectangle (cube, medium)
      5. A  rectangle (cube, medium)
      6. C  parallelogram (cube, medium)
      7. C  rectangle (cube, hard)
      8. A  isosceles triangle (cube, hard)
      """
    expect_quiz("week1", "-s 7 --solid cube", cubes, 4)
    expect footers_in("week1") == Set.of(["Quiz 7 · 8 questions · mixed grades · solids: cube"])

    expect_quiz(
      "week1",
      "-s 7 -n 1 --grade hard --solid square-pyramid --solid cube --solid box --solid cube",
      "Quiz 7\n1. A  scalene triangle (cube, hard)",
      2,
    )
    expect footers_in("week1")
      == Set.of(["Quiz 7 · 1 question · hard · solids: cube, box, square-pyramid"])
  })
}

test "a footer with twelve solids and the longest seed isn't shortened" with scenarios {
  with_tool(() => {
    solids = "cube, triangular-prism, pentagonal-prism, hexagonal-prism, tetrahedron, square-pyramid, pentagonal-pyramid, hexagonal-pyramid, frustum, house, octahedron, bipyramid"
    options = solids.split_text(", ").map(solid => "--solid {solid}").reversed().join(" ")
    answers = """
      Quiz -9223372036854775808
      1. C  hexagon (regular octahedron, easy)
      2. C  trapezoid (square frustum, easy)
      3. C  rectangle (cube, medium)
      4. B  hexagon (pentagonal pyramid, hard)
      """
    footer = "Quiz -9223372036854775808 · 4 questions · mixed grades · solids: {solids}"
    expect_quiz("week1", "--seed=-9223372036854775808 -n 4 {options}", answers, 2)
    expect footers_in("week1") == Set.of([footer])
  })
}

test "asking for every solid gives the same pages and footer as asking for none" with scenarios {
  with_tool(() => {
    options = Kind.all.map(kind => "--solid {kind.name}").reversed().join(" ")
    expect run_command("all -s 7 -n 1 {options}") == run_command("none -s 7 -n 1")
    expect pages_in("all") == pages_in("none")
  })
}

// Returns the options that a teacher would type, who has only this footer to go by.
fn options_from(footer: Str) -> Text {
  options = footer.split_text(" · ").map(part => match part.replace(",", "").words().list() {
    ["Quiz", seed] => "--seed {seed}"
    ["version", _, "of", versions] => "--versions {versions}"
    [count, "question" | "questions"] => "--questions {count}"
    ["mixed", "grades"] => ""
    [grade] => "--grade {grade}"
    else => part.replace("solids:", "--solid").replace(",", " --solid")
  })

  options.join(" ")
}

type FewQuestions = Int where 1 <= it <= 5

test "any page's footer is enough to make the same quiz and key again" (
  seed: Int?,
  count: FewQuestions,
  grade: Grade?,
  solids: List<Kind>,
  versions: Version,
) with scenarios {
  with_tool(() => {
    var command = "first -n {count} --versions {versions}"
    if seed is some(number) { command += " --seed={number}" }
    if grade is some(wanted) { command += " --grade {wanted.name}" }
    for kind in solids { command += " --solid {kind.name}" }
    first = run_command(command)
    expect first.exit_code == 0

    for footer in footers_in("first") {
      expect run_command("again {options_from(footer)}") == first
      expect pages_in("again") == pages_in("first")
    }
  })
}
