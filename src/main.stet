// The command. Only this module reaches the outside world.
import cli
import file_details
import io
import system { FileKind }
import ./catalog { Kind }
import ./grades { Grade }
import ./names { polygon_name }
import ./pages { Page, has_page_title, page_count }
import ./questions { letter }
import ./quizzes { Count, Item, Quiz }

// Nothing is ever overwritten, since `save_new` only takes a name that's free.
claim never uses files except [
  files.read,
  io.make_folders,
  io.lock,
  io.sync,
  io.save_new,
  io.remove,
]

// A file is only removed if it's just been read, and has a page's title.
claim before io.remove(removed, _) {
  last io.read(removed, _) returned contents and contents.contains("<title>What the Slice Shows")
}

// Makes a quiz on the cross-sections of solids. Saves it and its key in FOLDER, and prints its
// answers.
data Options {
  folder: cli.File,
  seed: Int?,            // repeat the quiz that has this number
  questions: Count = 8,  // how many questions to ask
  grade: Grade?,         // use only this grade, in place of going from easy to hard
  solids: List<Kind>,    // use only this solid
}

Options is cli.Cli {
  folder as "FOLDER",
  seed as "-s --seed N",
  questions as "-n --questions N",
  grade as "--grade",
  solids as "--solid"
}

fn Options.quiz(self) -> Quiz {
  claim if @seed is some(seed) { result.seed == seed }
  claim result.count == @questions and result.grade == @grade
  claim every kind in result.kinds { @solids.is_empty() or @solids.has(kind) }

  Quiz {
    seed: @seed else Random.below(1_000_000),
    count: @questions,
    grade: @grade,
    kinds: Kind.all.filter(kind => @solids.is_empty() or @solids.has(kind)),
  }
}

fn answer_line(item: Item) -> Text uses nothing {
  shape = polygon_name(item.question.cut.polygon())
  "{item.number}. {letter(item.question.answer)}  {shape} ({item.kind.title}, {item.grade().name})"
}

// Something that isn't an old page has a name that the new quiz needs.
type InTheWay { path: Text }

InTheWay is Shown {
  fn text(self) -> LogLine { "{@path} is in the way. Move it, or choose another folder." }
}

// Adds each page's answers to `lines` once it's saved. Only one page is in memory at a time.
fn save_quiz(quiz: Quiz, folder: Path, edit lines: List<Text>) {
  // A run that's refused changes nothing, and has nothing to print.
  claim if fails InTheWay(_) {
    io.remove never called and io.save_new never called and lines == old lines
  }

  io.make_folders(folder)
  _lock = io.lock("{folder}/")
  check_nothing_in_the_way(folder, page_count(quiz))
  remove_old_pages(folder)

  lines.push("Quiz {quiz.seed}")
  for number in 1..=page_count(quiz) {
    page = Page(quiz, number)
    io.save_new("{folder}/quiz-{number}.svg", page.quiz_svg(1))
    io.save_new("{folder}/key-{number}.svg", page.key_svg(1))
    for item in page.items { lines.push(answer_line(item)) }
  }
}

// Fails with the first thing in the way. It reads later pages too, so that one that can't be read
// stops the run while the old quiz is still whole.
fn check_nothing_in_the_way(folder: Path, new_pages: Int) uses files.read {
  // Some disks ignore case, so only a lookup can say whether Quiz-1.svg has quiz-1.svg's name.
  listed = Set.of(io.list_names(folder))
  numbers = Set.of(listed.filter_map(name => page_number(name.lower_ascii())))
  for number in numbers.keys().sorted() {
    is_needed = number <= new_pages
    for name in ["quiz-{number}.svg", "key-{number}.svg"] {
      path: Path = "{folder}/{name}"
      found = file_details.metadata(path, follow: false) else continue
      is_page = (listed.has(name) and is_old_page(path, found.kind)) catch e {
        if is_needed and e.reason is :denied { false } else { fail e }
      }

      if is_needed and not is_page { fail InTheWay { path: "{path}" } }
    }
  }
}

// An earlier quiz's pages would pass for the new one's, so they all go before it's saved.
fn remove_old_pages(folder: Path) {
  for entry in io.list(folder) {
    if page_number(entry.name) is not none {
      path: Path = "{folder}/{entry.name}"
      if is_old_page(path, entry.stat.kind) { io.remove(path, durable: false) }
    }
  }

  io.sync(folder)  // Otherwise a power cut could bring some back.
}

// The path has to have a page's name.
fn is_old_page(path: Path, kind: FileKind) -> Bool {
  kind == :file and has_page_title(io.read(path))
}

// Returns none unless this is exactly a name that a page is saved under.
fn page_number(name: Str) -> Int? {
  claim if result is some(number) { name == "quiz-{number}.svg" or name == "key-{number}.svg" }

  digits = try name.cut('-').1
  number = try digits.trim_suffix(".svg").to_int()
  if number < 1 { return none }
  if name == "quiz-{number}.svg" or name == "key-{number}.svg" { number } else { none }
}

fn main() -> u8 {
  // Printing to a closed pipe ends the program, so it has to wait until the folder is finished.
  claim before io.save_new(_, _, _) { Console.print never called }
  claim before io.remove(_, _) { Console.print never called }

  options = cli.read<Options>("slice") catch e { return cli.report(e) }
  var lines = List<Text>(), exit_code: u8 = 0
  save_quiz(options.quiz(), options.folder.path(), edit lines) catch e {
    exit_code = io.report(1, "slice: {e}")
  }

  for line in lines { Console.print(line) }
  exit_code
}
