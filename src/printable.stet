// Which characters are safe to print, on a terminal or on a page. Titles and students' names both
// go by this.

pub type Flaw = control | not_text

// Returns none if the character is printable.
pub fn flaw_in(character: Char) -> Flaw? {
  match character {
    '\u{0}'..='\u{1f}' | '\u{7f}'..='\u{9f}' | '\u{2028}' | '\u{2029}' => :control
    // These can turn the words after them backward.
    '\u{202a}'..='\u{202e}' | '\u{2066}'..='\u{2069}' => :control
    // XML forbids these.
    '\u{fffe}' | '\u{ffff}' => :not_text
    // In an argument, these stand for bytes that aren't UTF-8.
    '\u{10fe80}'..='\u{10feff}' => :not_text
    else => none
  }
}
