// Fits a line of bold words into a given room. A page can't know what fonts will draw it, so the
// line's width is estimated here, and the browser is then told to draw it exactly that wide.
import unicode

const full_size = 26
const smallest_size = 11

// The font's size and the line's width, in the page's units.
pub data Lettering { size: Int, width: Int }

pub fn Lettering.fitting(words: Str, room: Int) -> Lettering {
  require room >= 1

  // Whatever the words are, they neither overrun the room nor vanish.
  claim 1 <= result.width <= room and 1 <= result.size <= 26

  var thousandths = 0, accents = 0
  for grapheme in unicode.graphemes(unicode.nfd(words)) {
    thousandths += grapheme_width(grapheme)
    accents = max(accents, grapheme.char_list().count(character => is_accent(character)))
  }

  size_across = if full_size * thousandths <= 1000 * room {
    full_size
  } else {
    max(1000 * room / thousandths, smallest_size)
  }

  // Accents pile up above or below their letter, and two have room at full size.
  size_upright = if accents <= 2 { full_size } else { max(2 * full_size / accents, 1) }
  size = min(size_across, size_upright)

  // A browser would ignore a width of 0.
  Lettering { size, width: ((size * thousandths + 500) / 1000).clamp(1, room) }
}

fn is_accent(character: Char) -> Bool { unicode.category(character) == :nonspacing_mark }

// Widths are in thousandths of the font's size. An accent adds nothing to its letter's.
fn grapheme_width(grapheme: Str) -> Int {
  columns = unicode.display_width(grapheme)
  if columns == 1 { glyph_width(grapheme.char_list()[0]) } else { 500 * columns }
}

// These are Helvetica Bold's and Arial Bold's. The last rows are averages.
table glyph_width(glyph: Char) -> Int {
  '\''                                       => 238
  ' ' or '\u{a0}' or ',' or '.' or '/' or '\\' or '|' or '·' or '‘' or '’' => 278
  'I' or 'i' or 'j' or 'l' or 'ı' or 'ł'     => 278
  '!' or '(' or ')' or '-' or ':' or ';' or '[' or ']' or '`' or 'f' or 't' => 333
  '*' or '{' or '}' or '°' or 'r'            => 389
  '"' or '“' or '”' or 'z'                   => 500
  '0'..='9' or '#' or '$' or '_' or '–' or 'J' => 556
  'a' or 'c' or 'e' or 'k' or 's' or 'v' or 'x' or 'y' => 556
  '+' or '<' or '=' or '>' or '^' or '~'     => 584
  '?' or 'F' or 'L' or 'T' or 'Z'            => 611
  'E' or 'P' or 'S' or 'V' or 'X' or 'Y'     => 667
  'G' or 'O' or 'Q' or 'w'                   => 778
  'M'                                        => 833
  '%' or 'm' or 'æ'                          => 889
  'W' or 'œ'                                 => 944
  '@' or '—' or '…' or 'Æ' or 'Œ'            => 1000
  'A'..='Z' or '&' or 'Α'..='Ω' or 'Ѐ'..='Я' => 722
  '\u{590}'..='\u{6ff}'                      => 500  // Hebrew and Arabic
  else                                       => 611
}
