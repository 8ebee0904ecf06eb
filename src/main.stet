// The command. Only this module reaches the outside world.
import cli
import io { Folder }
import system { FileKind }
import ./answers { answer_line, heading_lines }
import ./catalog { Kind }
import ./grades { Grade }
import ./page_names { PageId }
import ./pages { Page, page_count }
import ./quizzes { Count, Quiz }
import ./recognition { is_page }
import ./reports { report }
import ./titles { Title }
import ./versions { Version }

// Nothing is ever overwritten, since `save_new` only takes a name that's free. Nor is anything
// saved or removed by its path, which can lead to another folder from one call to the next.
claim never uses files except [
  files.read,
  Folder.open_or_create,
  Folder.lock,
  Folder.sync,
  Folder.save_new,
  Folder.remove,
]

// A run has only one folder that it can change.
claim before Folder.open_or_create(_) { not Folder.open_or_create called }

// A file is only removed if it's just been read, and is a page.
claim before Folder.remove(folder, removed, _) {
  last Folder.read(folder, removed, _) returned contents and is_page(contents)
}

// Makes a quiz on the cross-sections of solids. Saves it and its key in FOLDER, and prints its
// answers. With --mark, it prints a report on a class's answers to that quiz, and saves nothing.
data Options {
  folder: cli.File?,
  seed: Int?,            // repeat the quiz that has this number
  questions: Count = 8,  // how many questions to ask
  grade: Grade?,         // use only this grade, in place of going from easy to hard
  solids: List<Kind>,    // use only this solid
  // how many versions to make, up to 4, with the choices in different orders
  versions: Version = 1,
  // head the pages, the answers or the report with this title, of up to 40 characters
  title: cli.AnyText?,
  // mark this file, which has a line of name, version and answers for each student: Seat 4,2,AB-D
  mark: cli.File?,
}
  where mark is none or folder is none, "--mark saves nothing, so leave out FOLDER",
    mark is none or seed is not none, "--mark needs the quiz's --seed, which is in its footer"

Options is cli.Cli {
  folder as "FOLDER",
  seed as "-s --seed N",
  questions as "-n --questions N",
  grade as "--grade",
  solids as "--solid",
  versions as "--versions N",
  title as "--title TEXT",
  mark as "--mark FILE"
}

fn Options.quiz(self) -> Quiz {
  claim if @seed is some(seed) { result.seed == seed }
  claim result.count == @questions and result.grade == @grade and result.versions == @versions
  claim every kind in result.kinds { @solids.is_empty() or @solids.has(kind) }

  Quiz {
    seed: @seed else Random.below(1_000_000),
    count: @questions,
    grade: @grade,
    kinds: Kind.all.filter(kind => @solids.is_empty() or @solids.has(kind)),
    versions: @versions,
  }
}

// Something that isn't an old page has a name that the new quiz needs.
type InTheWay { path: Text }

InTheWay is Shown {
  fn text(self) -> LogLine { "{@path} is in the way. Move it, or choose another folder." }
}

// Adds each page's answers to `lines` once it's saved in every version. Only one page is in memory
// at a time.
fn save_quiz(quiz: Quiz, title: Title?, path: Path, edit lines: List<Text>) {
  // A run that's refused changes nothing, and has nothing to print.
  claim if fails InTheWay(_) {
    Folder.remove never called and Folder.save_new never called and lines == old lines
  }

  folder = Folder.open_or_create(path)
  _lock = folder.lock()
  check_nothing_in_the_way(folder, quiz)
  remove_old_pages(folder)

  lines.append(heading_lines(quiz, title))
  for number in 1..=page_count(quiz) {
    page = Page(quiz, number)
    for version in 1..=quiz.versions {
      id = PageId { version: quiz.label(version), number }
      folder.save_new(id.quiz_name(), page.quiz_svg(version, title))
      folder.save_new(id.key_name(), page.key_svg(version, title))
    }

    for item in page.items { lines.push(answer_line(item, quiz.versions)) }
  }
}

// Fails with the first thing in the way. It then reads the other pages too, so that one that can't
// be read stops the run while the old quiz is still whole.
fn check_nothing_in_the_way(folder: Folder, quiz: Quiz) uses files.read {
  // Some disks ignore case, so only a lookup can say whether Quiz-1.svg has quiz-1.svg's name.
  listed = Set.of(folder.list_names())
  ids = Set.of(listed.filter_map(name => PageId.of(name.lower_ascii())))
  for id in ids.keys().sorted_by(it => (not it.is_in(quiz), it.version else 0, it.number)) {
    is_needed = id.is_in(quiz)
    for name in [id.quiz_name(), id.key_name()] {
      found = folder.stat(name) else continue
      is_old = (listed.has(name) and is_old_page(folder, name, found.kind)) catch e {
        if is_needed and e.reason is :denied { false } else { fail e }
      }

      if is_needed and not is_old { fail InTheWay { path: folder.name_of(name) } }
    }
  }
}

// An earlier quiz's pages would pass for the new one's, so they all go before it's saved.
fn remove_old_pages(folder: Folder) {
  for entry in folder.list() {
    if PageId.of(entry.name) is not none and is_old_page(folder, entry.name, entry.stat.kind) {
      folder.remove(entry.name, durable: false)
    }
  }

  folder.sync()  // Otherwise a power cut could bring some back.
}

// The name has to be a page's.
fn is_old_page(folder: Folder, name: Str, kind: FileKind) -> Bool {
  kind == :file and is_page(folder.read(name))
}

fn make(quiz: Quiz, title: Title?, folder: Path) -> u8 {
  var lines = List<Text>(), exit_code: u8 = 0
  save_quiz(quiz, title, folder, edit lines) catch e { exit_code = io.report(1, "slice: {e}") }
  for line in lines { Console.print(line) }
  exit_code
}

fn mark(quiz: Quiz, title: Title?, file: Path) -> u8 uses files.read, Console, Log {
  // A file that's refused gets no part of a report.
  claim if result != 0 { Console.print never called }

  lines = report(quiz, io.read_text(file)) catch e { return io.report(1, "slice: {e}") }
  if title is some(own) { Console.print(own.words) }
  for line in lines { Console.print(line) }
  0
}

fn main() -> u8 {
  // Printing to a closed pipe ends the program, so it has to wait until the folder is finished.
  claim before Folder.save_new(_, _, _, _, _) { Console.print never called }
  claim before Folder.remove(_, _, _) { Console.print never called }

  options = cli.read<Options>("slice") catch e { return cli.report(e) }
  title = options.title.map(typed => Title(typed.text())) catch problem {
    return cli.report(cli.invalid("slice", "--title {problem.message}"))
  }

  if options.mark is some(file) { return mark(options.quiz(), title, file.path()) }
  if options.folder is some(folder) { return make(options.quiz(), title, folder.path()) }
  cli.report(cli.invalid("slice", "too few arguments for FOLDER: expected 1"))
}
