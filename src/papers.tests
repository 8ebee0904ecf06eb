import ./samples { mixed }
import ./titles { Title }

// Reads the papers for three questions in two versions.
fn read_class(file: Str) -> List<Paper> { read_papers(file, Quiz { ..mixed(7, 3), versions: 2 }) }

fn refusal(file: Str) -> Text {
  _ = read_class(file) catch e { return "{e}" }
  "accepted"
}

test "the last two commas separate the fields, and spaces, case and blank lines don't matter" {
  file = "\u{feff} Row 2, seat 1 , 2 , d C\tb\r\n\r\n \t\nSiège 3\u{a0},1,A-\u{a0}a"
  expect read_class(file) == [
    Paper { name: "Row 2, seat 1", version: 2, answers: [3, 2, 1] },
    Paper { name: "Siège 3", version: 1, answers: [0, none, 0] },
  ]
}

test "no kind of line end runs two students together" {
  end = each("\n", "\r\n", "\r", "\r\n\u{feff}")
  expect read_class("Ann,1,ABC{end}Bo,2,DDD{end}").map(paper => paper.name) == ["Ann", "Bo"]
  expect read_class("Ann,1,ABC{end}{end}Bo,2,DD") fails Refusal.bad_line(3, _)
}

test "a refusal says what's wrong with the first bad line, counting blank ones" {
  lacks_field = "expected a name, a version and answers, as in Seat 4,1,AB-D"
  (line, message) = each(
    ("ABC", lacks_field),
    ("Bo,ABC", lacks_field),
    ("Bo, ,ABC", lacks_field),
    (" ,1,ABC", "the name is empty"),
    (" Siège 1 ,2,DDD", "the name \"Siège 1\" is repeated"),
    ("Bo,3,ABC", "there's no version 3 with --versions 2"),
    ("Bo,0,ABC", "there's no version 0 with --versions 2"),
    ("Bo,v1,ABC", "there's no version v1 with --versions 2"),
    ("Bo,1,ABE", "\"E\" isn't an answer. Use A to D, or - for a blank"),
    ("Bo,1,AB–", "\"–\" isn't an answer. Use A to D, or - for a blank"),
    ("Bo,1,", "the number of answers is 0, and should be 3"),
    ("Bo,1,A B", "the number of answers is 2, and should be 3"),
    ("Bo,1,ABC-", "the number of answers is 4, and should be 3"),
  )

  expect refusal("Siège 1,1,ABC\n\n{line}\nalso bad\n") == "line 3: {message}"
}

test "a name is repeated however its accents are encoded, but not if its case differs" {
  expect read_class("Zo\u{e9},1,ABC\nZoe\u{301},1,ABC") fails Refusal.bad_line(2, :repeated_name(_))
  expect read_class("Bo,1,ABC\nbo,1,ABC").size == 2
}

test "a name can't have just a number from 1 to 4 between commas, whatever versions the quiz has" {
  name =
    each("Bo,1,DDDCy", "Bo,4,DDDCy", "Bo, 2\t,Cy", "Bo,\u{a0}3,", ",1,", "Bo,01,Cy", "a,b,c,2,d,e")
  expect read_class("{name},2,BDB") fails Refusal.bad_line(1, :two_students)
}

test "any other name with commas is good" {
  name =
    each("1", "1,2", "1,a,2", "a,0,b", "a,5,b", "a,12,b", "a,1 2,b", "a,+1,b", "a,row 1,b", "a,,b")
  expect read_class("{name},2,BDB")[0].name == name
}

test "a name can't have a character that a title can't" {
  character = each(
    "\u{0}",
    "\u{8}",
    "\u{b}",
    "\u{1b}",
    "\u{7f}",
    "\u{85}",
    "\u{9b}",
    "\u{2028}",
    "\u{202e}",
    "\u{2066}",
    "\u{fffe}",
    "\u{10fe9b}",
  )
  expect read_class("B{character}o,1,ABC") fails Refusal.bad_line(1, :unprintable_name)
}

test "a name can have a tab, a joiner or a mark of direction" {
  name = each("Desk\t3", "👩\u{200d}🎓", "כיתה 3\u{200f}")
  expect read_class("{name},1,ABC")[0].name == name
}

test "a control character that's dropped as a space around a name does no harm" {
  space = each("\u{b}", "\u{c}", "\u{85}", "\u{2028}", "\u{2029}")
  expect read_class("{space}Bo{space},1,ABC")[0].name == "Bo"
}

expect refusal(each("", "\u{feff}", "\r\n \n")) == "the file has no students"
expect read_class("Bo,99999999999999999999,ABC") fails Refusal.bad_line(1, :unknown_version(_, _))

type ThreeAnswers = [Position?; 3]

// The ways to write a student's line.
data Line { name: Text, version: Version, zeros: Zeros, space: Space, answers: ThreeAnswers }
type Zeros = Int where 0 <= it <= 2

table Space | typed: Str {
  without   | ""
  plain     | " "
  tab       | "\t"
  no_break  | "\u{a0}"
  bom       | "\u{feff}"
}

fn Line.written(self) -> Text {
  letters = @answers.map(answer => if answer is some(it) { questions.letter(it) } else { "-" })
  fields: List<Text> = [@name, "{"0".repeat(@zeros)}{@version}", letters.join("")]
  fields.map(field => "{@space.typed}{field}{@space.typed}").join(",")
}

fn is_bad_name(name: Str) -> Bool {
  for character in name.replace("\t", " ").chars {
    _ = Title("a{character}a") catch _ { return true }
  }

  parts = name.split(',').map(part => unicode.trim(part).trim_start_chars("0"))
  parts.size > 2 and parts[1..parts.size - 1].any(part => part is "1" | "2" | "3" | "4")
}

test "a class that's written down is read back whole, unless a name is bad" (
  class: List<(Text, Bool, ThreeAnswers)>,
) {
  var file = "", expected = List<Paper>()
  for at, (words, is_second, answers) in class {
    name = "Seat {words.replace("\n", ",").replace("\r", ",").replace("\u{feff}", ",")} {at}"
    version: Version = if is_second { 2 } else { 1 }
    line = Line { name, version, zeros: 0, space: :without, answers }.written() + "\n"
    if is_bad_name(name) {
      expect refusal(file + line).starts_with("line {expected.size + 1}: ")
    } else {
      file += line
      expected.push(Paper { name, version, answers: copy answers[..] })
    }
  }

  expect if expected.is_empty() {
    refusal(file) != "accepted"
  } else {
    read_class(file) == expected
  }
}

test "files that are joined give all their students, or are refused" (
  first: Line,
  second: Line,
  between: Text,
) {
  quiz = Quiz { ..mixed(7, 3), versions: 4 }
  apart = (read_papers(first.written(), quiz) + read_papers(second.written(), quiz)) catch _ {
    return
  }

  for joint in ["", "\n", "\u{2028}", between[..]] {
    joined = read_papers("{first.written()}{joint}{second.written()}", quiz) catch _ { continue }
    expect joined.size >= apart.size
  }
}
