// The command, which reads its options and then makes a quiz or marks one. Only this module and
// folders.stet reach the outside world.
import cli
import io { Folder }
import ./catalog { Kind }
import ./folders { save_quiz }
import ./grades { Grade }
import ./quizzes { Count, Quiz }
import ./recognition { is_page }
import ./reports { report }
import ./titles { Title }
import ./versions { Version }

// Nothing is ever overwritten, since `save_new` only takes a name that's free. Nor is anything
// saved or removed by its path, which can lead to another folder from one call to the next.
claim never uses files except [
  files.read,
  Folder.open_or_create,
  Folder.lock,
  Folder.sync,
  Folder.save_new,
  Folder.remove,
]

// A run has only one folder that it can change.
claim before Folder.open_or_create(_) { not Folder.open_or_create called }

// A file is only removed if it's just been read, and is a page.
claim before Folder.remove(folder, removed, _) {
  last Folder.read(folder, removed, _) returned contents and is_page(contents)
}

// Makes a quiz on the cross-sections of solids. Saves it and its key in FOLDER, and prints its
// answers. With --mark, it prints a report on a class's answers to that quiz, and saves nothing.
data Options {
  folder: cli.File?,
  seed: Int?,            // repeat the quiz that has this number
  questions: Count = 8,  // how many questions to ask
  grade: Grade?,         // use only this grade, in place of going from easy to hard
  solids: List<Kind>,    // use only this solid
  // how many versions to make, up to 4, with the choices in different orders
  versions: Version = 1,
  // head the pages, the answers or the report with this title, of up to 40 characters
  title: cli.AnyText?,
  // mark this file, which has a line of name, version and answers for each student: Seat 4,2,AB-D
  mark: cli.File?,
}
  where mark is none or folder is none, "--mark saves nothing, so leave out FOLDER",
    mark is none or seed is not none, "--mark needs the quiz's --seed, which is in its footer"

Options is cli.Cli {
  folder as "FOLDER",
  seed as "-s --seed N",
  questions as "-n --questions N",
  grade as "--grade",
  solids as "--solid",
  versions as "--versions N",
  title as "--title TEXT",
  mark as "--mark FILE"
}

fn Options.quiz(self) -> Quiz {
  claim if @seed is some(seed) { result.seed == seed }
  claim result.count == @questions and result.grade == @grade and result.versions == @versions
  claim every kind in result.kinds { @solids.is_empty() or @solids.has(kind) }

  Quiz {
    seed: @seed else Random.below(1_000_000),
    count: @questions,
    grade: @grade,
    kinds: Kind.all.filter(kind => @solids.is_empty() or @solids.has(kind)),
    versions: @versions,
  }
}

fn make(quiz: Quiz, title: Title?, folder: Path) -> u8 {
  var lines = List<Text>(), exit_code: u8 = 0
  save_quiz(quiz, title, folder, edit lines) catch e { exit_code = io.report(1, "slice: {e}") }
  for line in lines { Console.print(line) }
  exit_code
}

fn mark(quiz: Quiz, title: Title?, file: Path) -> u8 uses files.read, Console, Log {
  // A file that's refused gets no part of a report.
  claim if result != 0 { Console.print never called }

  lines = report(quiz, io.read_text(file)) catch e { return io.report(1, "slice: {e}") }
  if title is some(own) { Console.print(own.words) }
  for line in lines { Console.print(line) }
  0
}

fn main() -> u8 {
  // Printing to a closed pipe ends the program, so it has to wait until the folder is finished.
  claim before Folder.save_new(_, _, _, _, _) { Console.print never called }
  claim before Folder.remove(_, _, _) { Console.print never called }

  options = cli.read<Options>("slice") catch e { return cli.report(e) }
  title = options.title.map(typed => Title(typed.text())) catch problem {
    return cli.report(cli.invalid("slice", "--title {problem.message}"))
  }

  if options.mark is some(file) { return mark(options.quiz(), title, file.path()) }
  if options.folder is some(folder) { return make(options.quiz(), title, folder.path()) }
  cli.report(cli.invalid("slice", "too few arguments for FOLDER: expected 1"))
}
