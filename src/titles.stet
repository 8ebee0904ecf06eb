// A teacher's own title for a quiz. It's only a label, so it's kept apart from the Quiz, where it
// could reach a question or a mark.
import unicode

const max_characters = 40

pub type Title { pub readonly words: Text }
  claim 1 <= @words.char_count() <= 40
  // Nothing in it can break a printed line, command a terminal or make an SVG file unreadable.
  claim every character in @words.char_list() {
    character >= ' ' and character is not '\u{7f}'..='\u{9f}' | '\u{fffe}' | '\u{ffff}'
  }

pub table Problem | message: LogLine {
  blank           | "is blank"
  too_long        | "has more than 40 characters"
  control         | "has a control character, such as a tab or a line break"
  not_text        | "has something in it that isn't UTF-8 text"
}

pub fn Title.new(typed: Str) -> Title {
  words = unicode.trim_where(typed, character => unicode.category(character) == :space_separator)
  for character in words.char_list() {
    if problem_with(character) is some(problem) { fail problem }
  }

  if words.char_count() == 0 { fail Problem.blank }
  if words.char_count() > max_characters { fail Problem.too_long }
  Title { words }
}

pub fn can_have(character: Char) -> Bool { problem_with(character) is none }

fn problem_with(character: Char) -> Problem? {
  match character {
    '\u{0}'..='\u{1f}' | '\u{7f}'..='\u{9f}' | '\u{2028}' | '\u{2029}' => :control
    // These can turn the words after the title backward.
    '\u{202a}'..='\u{202e}' | '\u{2066}'..='\u{2069}' => :control
    // XML forbids these.
    '\u{fffe}' | '\u{ffff}' => :not_text
    // In an argument, these stand for bytes that aren't UTF-8.
    '\u{10fe80}'..='\u{10feff}' => :not_text
    else => none
  }
}
