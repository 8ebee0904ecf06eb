// The names that pages are saved under, such as quiz-1.svg and key-v2-3.svg.
import ./pages { page_count }
import ./quizzes { Quiz }
import ./versions { Version }

// What the names of a page's two files say. A quiz with only one version has none in its names.
pub data PageId { version: Version?, number: Int }

pub fn PageId.quiz_name(self) -> Text { "quiz-{@ending()}" }
pub fn PageId.key_name(self) -> Text { "key-{@ending()}" }

fn PageId.ending(self) -> Text {
  if @version is some(version) { "v{version}-{@number}.svg" } else { "{@number}.svg" }
}

// Returns none unless this is exactly a name that a page is saved under.
pub fn PageId.of(name: Str) -> PageId? {
  claim if result is some(id) {
    if id.version is some(version) {
      name == "quiz-v{version}-{id.number}.svg" or name == "key-v{version}-{id.number}.svg"
    } else {
      name == "quiz-{id.number}.svg" or name == "key-{id.number}.svg"
    }
  }

  id = match name.trim_suffix(".svg").split('-').list() {
    [_, number] => PageId { version: none, number: try number.to_int() }
    [_, version, number] => PageId {
      version: try Version.of(try version.trim_prefix("v").to_int()),
      number: try number.to_int(),
    }
    else => return none
  }

  if id.number >= 1 and (name == id.quiz_name() or name == id.key_name()) { id } else { none }
}

// Says whether the quiz is saved under these names.
pub fn PageId.is_in(self, quiz: Quiz) -> Bool {
  has_version = if @version is some(version) {
    quiz.versions > 1 and version <= quiz.versions
  } else {
    quiz.versions == 1
  }

  has_version and @number <= page_count(quiz)
}
