// Helpers for the tests that run the whole command, inside `with_tool` from main.tests.
import file_details
import io
import server/scenarios { CommandResult, main_host, read_file_bytes, run_command, write_file }
import ./samples { words_in }

// This is a file of the user's own, which no run may replace or remove.
pub const drawing = "<svg xmlns='http://www.w3.org/2000/svg'><title>Nets of a cube</title></svg>\n"

pub type FewPages = Int where 1 <= it <= 3

pub fn make_link(target: Path, at: Path) {
  main_host().run_function(() => { expect file_details.make_symlink(target, at) succeeds })
}

pub fn names_in(folder: Path) -> List<Text> {
  main_host().run_function(() => io.list_names(folder) catch _ { panic("it's there") })
}

// Returns the name and the text of each file in the folder.
pub fn pages_in(folder: Path) -> List<(Text, Text)> {
  names_in(folder).map(name => (name, saved("{folder}/{name}")))
}

pub fn saved(path: Path) -> Text {
  main_host().run_function(() => io.read_text(path) catch _ { panic("it was saved") })
}

// Returns what's between a page's last row and its number, with the lines joined.
pub fn footer_of(page: Str) -> Text {
  below_rows = page.split_text("</g>").last() else panic("a page has rows")
  texts = words_in(below_rows)
  texts[..texts.size - 1].join(" ")
}

pub fn footers_in(folder: Path) -> Set<Text> {
  Set.of(pages_in(folder).map(((_, page)) => footer_of(page)))
}

// Returns all that's in the folder, with each thing's identity, time and contents.
pub fn snapshot(folder: Path) -> List<(Text, io.Stat, List<u8>?)> {
  entries =
    main_host().run_function(() => io.walk(folder, _ => true) catch _ { panic("it's there") })
  entries.map(entry => (entry.name, entry.stat, read_file_bytes("{folder}/{entry.name}")))
}

// Expects the run to print these answers, and to leave this many files in the folder.
pub fn expect_quiz(folder: Path, options: Str, answers: Str, files: Int) {
  expect run_command("{folder} {options}") == CommandResult { stdout: "{answers}\n" }
  expect names_in(folder).size == files
}

// Expects the run to name the thing that's in the way, and to change nothing in the folder.
pub fn expect_refused(folder: Path, options: Str, in_the_way: Str) {
  before = snapshot(folder)
  stderr = "slice: \"{folder}/{in_the_way}\" is in the way. Move it, or choose another folder.\n"
  expect run_command("{folder} {options}") == CommandResult { exit_code: 1, stderr }
  expect snapshot(folder) == before
}

// Saves the class's file in the folder and marks it, which has to change nothing there.
pub fn mark_class(folder: Path, options: Str, file: [u8]) -> CommandResult {
  write_file("{folder}/class.csv", file)
  before = snapshot(folder)
  ran = run_command("--mark {folder}/class.csv {options}")
  expect snapshot(folder) == before
  ran
}
