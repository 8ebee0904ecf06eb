// Replaces the quiz in a folder. The claims at the top of main.stet limit what this can change.
import io { Folder }
import system { FileKind }
import ./answers { answer_line, heading_lines }
import ./page_names { PageId }
import ./pages { Page, page_count }
import ./quizzes { Quiz }
import ./recognition { is_page }
import ./titles { Title }

// Something that isn't an old page has a name that the new quiz needs.
pub type InTheWay { path: Text }

pub InTheWay is Shown {
  fn text(self) -> LogLine { "{@path} is in the way. Move it, or choose another folder." }
}

// Adds each page's answers to `lines` once it's saved in every version. Only one page is in memory
// at a time.
pub fn save_quiz(quiz: Quiz, title: Title?, path: Path, edit lines: List<Text>) {
  // A run that's refused changes nothing, and has nothing to print.
  claim if fails InTheWay(_) {
    Folder.remove never called and Folder.save_new never called and lines == old lines
  }

  folder = Folder.open_or_create(path)
  _lock = folder.lock()
  listing = Listing.of(folder)
  check_nothing_in_the_way(folder, listing, quiz)
  check_other_pages_can_be_read(folder, listing, quiz)
  remove_old_pages(folder)

  lines.append(heading_lines(quiz, title))
  for number in 1..=page_count(quiz) {
    page = Page(quiz, number)
    for version in 1..=quiz.versions {
      id = PageId { version: quiz.label(version), number }
      folder.save_new(id.quiz_name(), page.quiz_svg(version, title))
      folder.save_new(id.key_name(), page.key_svg(version, title))
    }

    for item in page.items { lines.push(answer_line(item, quiz.versions)) }
  }
}

// `names` are as the folder spells them. `ids` are the pages that they name in any case of letters,
// by version and then by number. Some disks ignore case, so only a lookup can say whether
// Quiz-1.svg has quiz-1.svg's name.
type Listing { names: Set<Text>, ids: List<PageId> }

fn Listing.of(folder: Folder) -> Listing uses files.read {
  names = Set.of(folder.list_names())
  ids = Set.of(names.filter_map(name => PageId.of(name.lower_ascii())))
  Listing { names, ids: ids.keys().sorted_by(id => (id.version else 0, id.number)) }
}

// Fails with the first thing that has a name which the quiz needs, and isn't an old page.
fn check_nothing_in_the_way(folder: Folder, listing: Listing, quiz: Quiz) uses files.read {
  for id in listing.ids.filter(it => it.is_in(quiz)) {
    for name in [id.quiz_name(), id.key_name()] {
      if is_in_the_way(folder, listing, name) { fail InTheWay { path: folder.name_of(name) } }
    }
  }
}

fn is_in_the_way(folder: Folder, listing: Listing, name: Str) -> Bool {
  found = folder.stat(name) else return false
  if not listing.names.has(name) { return true }  // It's spelled in another case.

  // A file that we may not read can't be known for a page.
  is_old_page = holds_page(folder, name, found.kind) catch io.Error { reason: :denied, .. } {
    false
  }

  not is_old_page
}

// A file with a page's name that the quiz doesn't need could be an old page, which would have to
// go. If it can't be read, this stops the run while the old quiz is still whole.
fn check_other_pages_can_be_read(folder: Folder, listing: Listing, quiz: Quiz) uses files.read {
  for id in listing.ids.filter(it => not it.is_in(quiz)) {
    for name in [id.quiz_name(), id.key_name()] {
      found = folder.stat(name) else continue
      if listing.names.has(name) and found.kind == :file { _ = folder.read(name) }
    }
  }
}

// An earlier quiz's pages would pass for the new one's, so they all go before it's saved.
fn remove_old_pages(folder: Folder) {
  // The sync comes after every removal. No test would notice if it were lost.
  claim if succeeds { Folder.sync returned _ }
  claim before Folder.remove(_, _, _) { Folder.sync never called }

  for entry in folder.list() {
    if PageId.of(entry.name) is not none and holds_page(folder, entry.name, entry.stat.kind) {
      folder.remove(entry.name, durable: false)
    }
  }

  folder.sync()  // Otherwise a power cut could bring some back.
}

// This goes by the contents alone, so it's also true of a page that the user has renamed to keep.
fn holds_page(folder: Folder, name: Str, kind: FileKind) -> Bool {
  kind == :file and is_page(folder.read(name))
}
