// Replaces the quiz in a folder. The claims at the top of main.stet limit what this can change.
import io { Folder }
import system { FileKind }
import ./answers { answer_line, heading_lines }
import ./page_names { PageId }
import ./pages { Page, page_count }
import ./quizzes { Quiz }
import ./recognition { is_page }
import ./titles { Title }

// Something that isn't an old page has a name that the new quiz needs.
pub type InTheWay { path: Text }

pub InTheWay is Shown {
  fn text(self) -> LogLine { "{@path} is in the way. Move it, or choose another folder." }
}

// Adds each page's answers to `lines` once it's saved in every version. Only one page is in memory
// at a time.
pub fn save_quiz(quiz: Quiz, title: Title?, path: Path, edit lines: List<Text>) {
  // A run that's refused changes nothing, and has nothing to print.
  claim if fails InTheWay(_) {
    Folder.remove never called and Folder.save_new never called and lines == old lines
  }

  folder = Folder.open_or_create(path)
  _lock = folder.lock()
  check_nothing_in_the_way(folder, quiz)
  remove_old_pages(folder)

  lines.append(heading_lines(quiz, title))
  for number in 1..=page_count(quiz) {
    page = Page(quiz, number)
    for version in 1..=quiz.versions {
      id = PageId { version: quiz.label(version), number }
      folder.save_new(id.quiz_name(), page.quiz_svg(version, title))
      folder.save_new(id.key_name(), page.key_svg(version, title))
    }

    for item in page.items { lines.push(answer_line(item, quiz.versions)) }
  }
}

// Fails with the first thing in the way. It then reads the other pages too, so that one that can't
// be read stops the run while the old quiz is still whole.
fn check_nothing_in_the_way(folder: Folder, quiz: Quiz) uses files.read {
  // Some disks ignore case, so only a lookup can say whether Quiz-1.svg has quiz-1.svg's name.
  listed = Set.of(folder.list_names())
  ids = Set.of(listed.filter_map(name => PageId.of(name.lower_ascii())))
  for id in ids.keys().sorted_by(it => (not it.is_in(quiz), it.version else 0, it.number)) {
    is_needed = id.is_in(quiz)
    for name in [id.quiz_name(), id.key_name()] {
      found = folder.stat(name) else continue
      is_old = (listed.has(name) and is_old_page(folder, name, found.kind)) catch e {
        if is_needed and e.reason is :denied { false } else { fail e }
      }

      if is_needed and not is_old { fail InTheWay { path: folder.name_of(name) } }
    }
  }
}

// An earlier quiz's pages would pass for the new one's, so they all go before it's saved.
fn remove_old_pages(folder: Folder) {
  for entry in folder.list() {
    if PageId.of(entry.name) is not none and is_old_page(folder, entry.name, entry.stat.kind) {
      folder.remove(entry.name, durable: false)
    }
  }

  folder.sync()  // Otherwise a power cut could bring some back.
}

// The name has to be a page's.
fn is_old_page(folder: Folder, name: Str, kind: FileKind) -> Bool {
  kind == :file and is_page(folder.read(name))
}
