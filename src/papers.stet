// Reads a class's answers from a file that has a line such as `Seat 4,2,AB-D` for each student.
import unicode
import ./printable { flaw_in }
import ./questions { Position }
import ./quizzes { Quiz }
import ./versions { Version }

// An answer is the position of the choice that was circled, or none if it's blank.
pub data Paper { name: Text, version: Version, answers: List<Position?> }

pub type Refusal = bad_line(number: Int, problem: Problem) | no_students

pub type Problem =
  | missing_field
  | empty_name
  | two_students
  | unprintable_name
  | repeated_name(Text)
  | unknown_version(found: Text, versions: Version)
  | stray_character(Text)
  | wrong_count(found: Int, questions: Int)

pub Refusal is Shown {
  fn text(self) -> LogLine {
    match self {
      :bad_line(number, problem) => "line {number}: {problem}"
      :no_students => "the file has no students"
    }
  }
}

Problem is Shown {
  fn text(self) -> LogLine {
    match self {
      :missing_field => "expected a name, a version and answers, as in Seat 4,1,AB-D"
      :empty_name => "the name is empty"
      :two_students => "it may hold two students, since the name has a version between commas"
      :unprintable_name => "the name has a control character, or another that can't be printed"
      :repeated_name(name) => "the name {name} is repeated"
      :unknown_version(found, versions) => "there's no version {found} with --versions {versions}"
      :stray_character(found) => "{found} isn't an answer. Use A to D, or - for a blank"
      :wrong_count(found, questions) =>
        "the number of answers is {found}, and should be {questions}"
    }
  }
}

// Returns every student's paper, in the file's order, or refuses the whole file.
pub fn read_papers(file: Str, quiz: Quiz) -> List<Paper> {
  // No line is dropped, and no student appears twice.
  claim if succeeds {
    0 < result.size == lines_of(file).count(line => not line.is_blank())
  }

  claim if succeeds {
    every i in 0..result.size {
      every j in 0..i { result[i].name != result[j].name }
    }
  }

  claim if succeeds {
    every paper in result {
      paper.answers.size == quiz.count and paper.version <= quiz.versions
    }
  }

  // No name can command a terminal, break a report's line or turn its score backward.
  claim if succeeds {
    every paper in result { is_safe_to_print(paper.name) }
  }

  var papers = List<Paper>(), names = Set<Text>()
  for at, line in lines_of(file) {
    invariant every paper in papers { names.has(unicode.nfc(paper.name)) }

    if line.is_blank() { continue }
    paper = read_paper(line, quiz) catch problem { fail Refusal.bad_line(at + 1, problem) }
    if not names.add(unicode.nfc(paper.name)) {
      fail Refusal.bad_line(at + 1, :repeated_name(paper.name))
    }

    papers.push(paper)
  }

  if papers.is_empty() { fail Refusal.no_students }
  papers
}

spec fn is_safe_to_print(name: Str) -> Bool {
  every character in name.char_list() {
    (character >= ' ' or character == '\t')
      and character is not '\u{7f}'..='\u{9f}' | '\u{2028}'..='\u{202e}' | '\u{2066}'..='\u{2069}'
  }
}

// Some spreadsheets end a line with CR alone. If that didn't count, a good file would be one long
// line, and be refused. Files that were joined have several byte order marks.
fn lines_of(file: Str) -> List<Text> {
  plain = file.replace("\u{feff}", "").replace("\r\n", "\n").replace("\r", "\n")
  plain.lines().map(line => "{line}")
}

fn read_paper(line: Str, quiz: Quiz) -> Paper {
  claim if succeeds {
    result.answers.size == quiz.count and result.version <= quiz.versions
  }

  (rest, some(letters)) = line.cut_last(',') else fail Problem.missing_field
  (typed, some(digits)) = rest.cut_last(',') else fail Problem.missing_field
  name = unicode.trim(typed)
  check_name(name)
  version = read_version(unicode.trim(digits), quiz.versions)

  var answers = List<Position?>()
  for character in letters.chars {
    if not character.is_space() { answers.push(read_answer(character)) }
  }

  if answers.size != quiz.count { fail Problem.wrong_count(answers.size, quiz.count) }
  Paper { name, version, answers }
}

// Fails with what's wrong with a student's name, which has no spaces around it.
fn check_name(name: Str) {
  if name.is_blank() { fail Problem.empty_name }
  if has_version_inside(name) { fail Problem.two_students }
  if not name.char_list().all(it => name_can_have(it)) { fail Problem.unprintable_name }
}

// A tab is a control character, but it only leaves a gap in a report.
fn name_can_have(character: Char) -> Bool { character == '\t' or flaw_in(character) is none }

// If two lines are run together, the first student's version ends up in the second one's name.
fn has_version_inside(name: Str) -> Bool {
  inside = name.cut(',').1 else return false
  (between, some(_)) = inside.cut_last(',') else return false
  between.split(',').any(part => version_in(unicode.trim(part)) is not none)
}

fn version_in(digits: Str) -> Version? { Version.of(try digits.parse_digits(10)) }

fn read_version(digits: Str, versions: Version) -> Version {
  if digits.is_empty() { fail Problem.missing_field }
  if version_in(digits) is some(version) and version <= versions { return version }
  fail Problem.unknown_version(digits, versions)
}

fn read_answer(character: Char) -> Position? {
  match character {
    'A' | 'a' => 0
    'B' | 'b' => 1
    'C' | 'c' => 2
    'D' | 'd' => 3
    '-' => none
    else => fail Problem.stray_character("{character}")
  }
}
