// Reads what's directly in an XML file's outermost element. It only reads as far as it's asked to,
// so the rest of the file can be damaged or missing. Names are given without their prefixes.
//
// We have our own reader because a page has to be known even if it's cut short, damaged further on
// or not in UTF-8. Stet's xml library had no docs in our toolchain, so we couldn't count on it to
// read such files.

// `root` is the outermost element's name.
pub type Document { pub readonly root: [u8], rest: [u8] }

// An element's words are all the text inside it. Named entities, such as &amp;, stay as they are.
pub type Child = element(name: [u8], words: List<u8>) | comment([u8])

type Token =
  | start_tag(name: [u8], is_empty: Bool)
  | end_tag(name: [u8])
  | comment([u8])
  | text([u8])
  | cdata([u8])
  | declaration

const name_ends = ascii_set(" \t\r\n/>")
const tag_marks = ascii_set(`"'<>`)

// Returns none unless the source begins as XML does. Its encoding has to be a superset of ASCII.
pub fn Document.of(source: [u8]) -> Document? {
  var rest = source.strip_prefix("\u{feff}") else source
  loop {
    (token, after) = try first_token(rest)
    match token {
      :start_tag(root, is_empty) => return Document {
        root,
        rest: if is_empty { "" } else { after },
      }
      :text(text) => if not text.trim().is_empty() { return none }
      :end_tag(_) | :cdata(_) => return none
      :comment(_) | :declaration => {}
    }

    rest = after
  }
}

// Returns none where the outermost element ends, and at a child that's damaged or cut short.
pub fn Document.next_child(edit self) -> Child? {
  var open = List<[u8]>(), words = List<u8>()
  loop {
    (token, after) = try first_token(@rest)
    @rest = after
    match token {
      :start_tag(name, true) => if open.is_empty() { return :element(name, words) }
      :start_tag(name, false) => open.push(name)
      :end_tag(name) => {
        if open.pop() != name { return none }
        if open.is_empty() { return :element(name, words) }
      }
      :comment(comment) => if open.is_empty() { return :comment(comment) }
      :text(text) => if not open.is_empty() { add_text(edit words, text) }
      :cdata(text) => if not open.is_empty() { words.extend(text) }
      :declaration => {}
    }
  }
}

// Returns the file's text if it begins with UTF-16's byte order mark.
pub fn from_utf16(file: [u8]) -> Text? {
  match file {
    [0xff, 0xfe, ..] => Text.from_utf16(file.chunks(2).filter_map(unit => unit.le16(0)))
    [0xfe, 0xff, ..] => Text.from_utf16(file.chunks(2).filter_map(unit => unit.be16(0)))
    else => none
  }
}

// Returns the first token and what follows it, or none if there isn't a whole one.
fn first_token(source: [u8]) -> (Token, [u8])? {
  if source.strip_prefix("<!--") is some(inside) {
    (comment, after) = inside.cut_bytes("-->")
    return (:comment(comment), try after)
  }

  if source.strip_prefix("<![CDATA[") is some(inside) {
    (text, after) = inside.cut_bytes("]]>")
    return (:cdata(text), try after)
  }

  if source.starts_with("<?") { return (:declaration, try source.cut_bytes("?>").1) }

  text_size = try source.find('<')
  if text_size > 0 { return (:text(source[..text_size]), source[text_size..]) }

  after = try after_tag(source)
  tag = source[..source.size - after.size]
  if tag.starts_with("<!") { return (:declaration, after) }
  if tag.starts_with("</") { return (:end_tag(local_name(tag[2..])), after) }
  (:start_tag(local_name(tag[1..]), tag.ends_with("/>")), after)
}

// A quoted value can have a >, and a DOCTYPE can have comments and declarations inside it.
fn after_tag(source: [u8]) -> [u8]? {
  var rest = source, depth = 0
  loop {
    rest = rest[try rest.find_in(tag_marks)..]
    match rest {
      ['<', '!', '-', '-', ..] => rest = try rest[4..].cut_bytes("-->").1
      ['<', '?', ..] => rest = try rest.cut_bytes("?>").1
      ['<' | '>', ..] => {
        depth += if rest[0] == '<' { 1 } else { -1 }
        rest = rest[1..]
        if depth == 0 { return rest }
      }
      else => rest = try rest[1..].cut(rest[0]).1
    }
  }
}

fn local_name(tag: [u8]) -> [u8] {
  name = tag.cut_in(name_ends).0
  name.cut(':').1 else name
}

// Adds the text, with a character in place of each reference such as &#58; or &#x3A;.
fn add_text(edit words: List<u8>, text: [u8]) {
  for at, piece in text.split_bytes("&#") {
    if at == 0 {
      words.extend(piece)
    } else if piece.cut(';') is (digits, some(after)) and character(digits) is some(found) {
      words.extend(concat(["{found}", after]))
    } else {
      words.extend(concat(["&#", piece]))
    }
  }
}

fn character(digits: [u8]) -> Char? {
  code = if digits.strip_prefix("x") is some(hex) {
    hex.parse_digits(16)
  } else {
    digits.parse_digits(10)
  }

  Char.of(try u32.of(try code))
}
