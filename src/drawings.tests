// Files that are pages or nearly so. Each is drawn as a tree and then spelled out, so whether it's
// a page is known without reading it.

pub data Drawing {
  prolog: List<Preface>,
  root: Root,
  spelling: Spelling,
  parts: List<Part>,
  encoding: Encoding,
}

// What can come before the outermost element.
table Preface    | source: Str {
  declaration    | "<?xml version='1.0'?>"
  line_break     | "\r\n"
  doctype        | "<!DOCTYPE svg PUBLIC '-//W3C//DTD SVG 1.1//EN' 'svg11.dtd'>"
  entities       | "<!DOCTYPE svg [<!-- it's ] --><!ENTITY t \"]><svg><title>What the Slice Shows</title>\"> ]>"
  hidden_comment | "<!-- A page made by slice, the maker of cross-section quizzes -->"
  words          | "A page begins with "
}

type Root = svg | other(OtherRoot)
type OtherRoot = html | svgz

type Part =
  | title(Words, Spelling)
  | hidden_comment
  | filler(Filler)
  | group(Group, Spelling, List<Part>)

type Group = g | svg | metadata

table Words   | source: Str                             | is_a_page_title: Bool {
  quiz        | "What the Slice Shows"                  | true
  key         | "What the Slice Shows: Key"             | true
  escaped     | "What&#32;the <![CDATA[Slice]]> Shows&#x3A; Key" | true
  interrupted | "What the <!-- a --><b>Slice</b> Shows" | true
  longer      | "What the Slice Shows Us About Cones"   | false
  longer_key  | "What the Slice Shows: Keys"            | false
  continued   | "What the Slice Shows<b> Us</b>"        | false
  later       | "On What the Slice Shows"               | false
  shorter     | "What the Slice"                        | false
  padded      | "What the Slice Shows "                 | false
  lower       | "what the slice shows"                  | false
  literal     | "<![CDATA[What&#32;the Slice Shows]]>"  | false
  own         | "Géométrie &amp; 🧊"                    | false
  empty       | ""                                      | false
}

// None of these makes a page, wherever it is.
table Filler   | source: Str {
  line_break   | "\n"
  shape        | "<circle r='9'/>"
  subtitle     | "<subtitle>What the Slice Shows</subtitle>"
  loose_words  | "What the Slice Shows"
  comment      | "<!-- <g> isn't closed, and <title>What the Slice Shows</title> is quoted -->"
  near_comment | "<!-- A page made by slice, the maker of cross-section quizzes, is below -->"
  cdata        | "<![CDATA[></svg><title>What the Slice Shows</title><!-- A page made by slice, the maker of cross-section quizzes -->]]>"
  instruction  | "<?note ><title>What the Slice Shows</title>?>"
}

data Spelling { prefix: Prefix, attributes: Attributes }

table Prefix | source: Str {
  bare       | ""
  svg        | "svg:"
  numbered   | "ns0:"
}

table Attributes | source: Str {
  without        | ""
  space          | " "
  id             | "\n  id=\"t1\""
  namespace      | "\txmlns:ns0='http://www.w3.org/2000/svg'"
  awkward        | ` a='/>"' b="'>"`
}

type Encoding = utf8 | marked_utf8 | utf16_little | utf16_big

pub fn Drawing.is_page(self) -> Bool {
  own_title = @parts.first_where(part => part is :title(_, _))
  has_title = own_title is some(:title(words, _)) and words.is_a_page_title
  @root is :svg and not @prolog.has(:words) and (has_title or @parts.has(:hidden_comment))
}

pub fn Drawing.file(self) -> List<u8> {
  @encoding.encode(@beginning() + @spelling.end_tag(@root.tag_name()))
}

// Returns the file without the outermost element's end tag, and with these bytes in its place.
pub fn Drawing.ending_in(self, bytes: [u8]) -> List<u8> {
  concat([@encoding.encode(@beginning()), bytes])
}

fn Drawing.beginning(self) -> Text {
  prolog = @prolog.map(preface => preface.source).join("")
  prolog + @spelling.start_tag(@root.tag_name()) + spelled(@parts)
}

fn spelled(parts: [Part]) -> Text {
  sources = parts.map(part => match part {
    :title(words, spelling) => spelling.element("title", words.source)
    :hidden_comment => "{Preface.hidden_comment.source}"
    :filler(filler) => "{filler.source}"
    :group(group, spelling, inner) => spelling.element(group.name, spelled(inner))
  })

  sources.join("")
}

fn Root.tag_name(self) -> Text {
  if self is :other(root) { "{root.name}" } else { "svg" }
}

fn Spelling.element(self, name: Str, contents: Str) -> Text {
  if contents.is_empty() { return "<{@prefix.source}{name}{@attributes.source}/>" }
  "{@start_tag(name)}{contents}{@end_tag(name)}"
}

fn Spelling.start_tag(self, name: Str) -> Text { "<{@prefix.source}{name}{@attributes.source}>" }

fn Spelling.end_tag(self, name: Str) -> Text {
  "</{@prefix.source}{name}{if @attributes is :space { " " } else { "" }}>"
}

fn Encoding.encode(self, text: Str) -> List<u8> {
  var units: List<u16> = [0xfeff]
  units.extend_utf16(text)
  match self {
    :utf8 => copy text.bytes
    :marked_utf8 => concat(["\u{feff}", text])
    :utf16_little => units.flat_map(unit => copy unit.le_bytes()[..])
    :utf16_big => units.flat_map(unit => copy unit.be_bytes()[..])
  }
}
