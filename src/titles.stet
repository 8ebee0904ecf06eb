// A teacher's own title for a quiz. It's only a label, so it's kept apart from the Quiz, where it
// could reach a question or a mark.
import unicode
import ./printable { flaw_in }

const max_characters = 40

pub type Title { pub readonly words: Text }
  claim 1 <= @words.char_count() <= 40
  // Nothing in it can break a printed line, command a terminal or make an SVG file unreadable.
  claim every character in @words.char_list() {
    character >= ' ' and character is not '\u{7f}'..='\u{9f}' | '\u{fffe}' | '\u{ffff}'
  }

pub table Problem | message: LogLine {
  blank           | "is blank"
  too_long        | "has more than 40 characters"
  control         | "has a control character, such as a tab or a line break"
  not_text        | "has something in it that isn't UTF-8 text"
}

pub fn Title.new(typed: Str) -> Title {
  words = unicode.trim_where(typed, character => unicode.category(character) == :space_separator)
  for character in words.char_list() {
    match flaw_in(character) {
      some(:control) => fail Problem.control
      some(:not_text) => fail Problem.not_text
      none => {}
    }
  }

  if words.char_count() == 0 { fail Problem.blank }
  if words.char_count() > max_characters { fail Problem.too_long }
  Title { words }
}
