import shlex
import system
import server/scenarios { CommandResult, run_command }
import ./main { with_tool }
import ./runs { expect_quiz, mark_class, names_in, pages_in, snapshot }
import ./samples { words_in }

expect Title("Period 3").words == "Period 3"
expect Title(" \u{a0}a  &  b\u{3000} ").words == "a  &  b"
expect Title("") fails :blank
expect Title("  \u{a0} ") fails :blank

test "a title has up to 40 code points, however many bytes they take" {
  character = each("x", "é", "立", "🧊")
  expect Title(character).words == character
  expect Title("  {character.repeat(40)}  ").words == character.repeat(40)
  expect Title(character.repeat(41)) fails :too_long
}

test "an accent that's typed apart counts, and stays apart" {
  expect Title("e\u{301}".repeat(20)).words == "e\u{301}".repeat(20)
  expect Title("e\u{301}".repeat(20) + "e") fails :too_long
}

test "a control character is refused, even at either end" {
  control = each("\t", "\n", "\r", "\u{1b}", "\u{7f}", "\u{85}", "\u{2028}", "\u{2029}", "\u{202e}")
  for typed in ["{control}a", "a{control}b", "a{control}", "{control}"] {
    expect Title(typed) fails :control
  }
}

test "what an SVG file can't hold is refused" {
  for typed in ["a\u{fffe}", "a\u{ffff}"] { expect Title(typed) fails :not_text }
  for byte in 0x80..=0xff {
    expect Title(system.decode_file_name(['a', u8(byte)])) fails :not_text
  }
}

test "joiners and marks of direction are kept, since some writing needs them" {
  typed = each("👩\u{200d}🏫", "می\u{200c}روم", "כיתה 3\u{200f}")
  expect Title(typed).words == typed
}

// The rest of these tests give a title to the whole command.

fn title_option(title: Str) -> Text { shlex.join(["--title", title]) }

// `shown` is the title as an SVG file spells it.
fn expect_title_on_pages(folder: Path, shown: Str) {
  for (name, page) in pages_in(folder) {
    words = if name.starts_with("key") { "{shown}: Key" } else { "{shown}" }
    expect words_in(page)[0] == words and page.contains("<title>{words}</title>")
  }
}

test "a title heads the answers and every page, and each titled quiz replaces the last"
    with scenarios {
  with_tool(() => {
    period = """
      Period 3
      Quiz 7
      1. A  trapezoid (pentagonal pyramid, easy)
      2. B  trapezoid (square pyramid, easy)
      3. A  trapezoid (square frustum, medium)
      4. C  trapezoid (rectangular prism, hard)
      """
    expect_quiz("week1", "-s 7 -n 4 --title 'Period 3'", period, 2)
    expect_title_on_pages("week1", "Period 3")

    prisms = """
      Prisms & pyramids: "tilt" < 90°
      Quiz 7
      1. A B  trapezoid (pentagonal pyramid, easy)
      2. B D  trapezoid (square pyramid, easy)
      3. A D  trapezoid (square frustum, medium)
      4. D A  rectangle (rectangular prism, medium)
      5. C A  hexagon (cube, hard)
      """
    options = `-s 7 -n 5 --versions 2 --title '  Prisms & pyramids: "tilt" < 90°  '`
    expect_quiz("week1", options, prisms, 8)
    expect_title_on_pages("week1", "Prisms &amp; pyramids: &quot;tilt&quot; &lt; 90°")

    longest = "Géométrie 3e : sections planes du cube 1"
    cubes = """
      {longest}
      Quiz 12
      1. D  pentagon (cube, hard)
      2. D  rectangle (cube, hard)
      3. B  trapezoid (cube, hard)
      """
    expect_quiz("week1", "-s 12 -n 3 --grade hard --solid cube --title ' {longest} '", cubes, 2)
    expect_title_on_pages("week1", longest)
  })
}

test "a report begins with the title, and a refused file prints none" with scenarios {
  with_tool(() => {
    expected = """
      Period 3
      Quiz 7 · 3 questions · mixed grades
      Students
      Seat 2: 3 of 3
      seat 2: 1 of 3 (Q1 foreshortened, Q2 blank)
      Questions
      Q1: 1 of 2 (foreshortened 1)
      Q2: 1 of 2 (blank 1)
      Q3: 2 of 2
      Mistakes
      foreshortened: 1 of 5
      """
    options = "-s 7 -n 3 --versions 2 --title 'Period 3'"
    expect mark_class("week1", options, "Seat 2,1,ABC\nseat 2,2,A-B\n")
      == CommandResult { stdout: expected + "\n" }

    expect mark_class("week1", options, "\n")
      == CommandResult { exit_code: 1, stderr: "slice: the file has no students\n" }
  })
}

test "a title changes no answer, file name or mark, even if it looks like an option"
    with scenarios {
  with_tool(() => {
    (title, options) = (each("-- Period 3 --", "--seed=8", "../Quiz 8"), "-s 7 -n 1 --versions 2")
    titled = "{options} {title_option(title)}"
    expect run_command("own {titled}").stdout == "{title}\n{run_command("plain {options}").stdout}"
    expect names_in("own") == names_in("plain")
    expect mark_class("week1", titled, "Ann,2,A").stdout
      == "{title}\n{mark_class("week1", options, "Ann,2,A").stdout}"
  })
}

test "a wrong title is refused with its reason, and changes nothing" with scenarios {
  with_tool(() => {
    expect run_command("week1 -s 1 -n 1").exit_code == 0
    before = snapshot("week1")
    for (title, reason) in [
      ("Géométrie 3e : sections planes du cube 10", "has more than 40 characters"),
      ("   ", "is blank"),
      ("", "is blank"),
      ("Period 3\nUnit 4", "has a control character, such as a tab or a line break"),
    ] {
      refused = CommandResult { exit_code: 2, stderr: "slice: --title {reason} (see --help)\n" }
      for target in ["week1", "week1/new", "--mark gone.csv"] {
        expect run_command("{target} -s 7 {title_option(title)}") == refused
      }
    }

    expect snapshot("week1") == before
  })
}
