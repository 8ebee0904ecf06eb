// Lays questions out on SVG pages, which fit both A4 and Letter paper at 4 units to a millimeter.
import markup
import vectors { vec2 }
import ./figures
import ./flat { Point }
import ./grades { Grade }
import ./lettering { Lettering }
import ./names { polygon_name }
import ./outlines { Outline }
import ./planes { Tilt }
import ./questions { Position, letter }
import ./quizzes { Item, Quiz }
import ./recognition { hidden_comment, key_suffix, usual_title }
import ./svg { Canvas }
import ./titles { Title }
import ./versions { Version }

const style: Html = embed "style.html"

const rows_per_page = 4
const header_height = 76
const row_height = 228

// A title starts at x = 8, and stops short of the version's label or the line for a name.
const room_before_version = 372
const room_before_name = 484

// A row has its picture on the left, and its words and choices in a column on the right.
const picture_middle: Point = vec2(136.0, 114.0)
const picture_room: Point = vec2(256.0, 204.0)
const column_left = 282
const card_top = 58
const card_size = 112
const card_pitch = 119
const choice_width = 94.0

// This many bytes of a footer fit across the page, with room to spare.
const footer_line_size = 128

// A longer footer breaks at the last space before this many bytes past its middle. Going back to a
// space shortens the upper line, and the lower one needs a gap before the page's number. With the
// longest footers that pages.tests measures, only 14 to 16 let both lines fit.
const footer_break_past_middle = 15

// `number` counts from 1. The items are in version 1's order, and any version is drawn from them.
pub type Page { quiz: Quiz, number: Int, pub readonly items: List<Item> }

pub fn page_count(quiz: Quiz) -> Int {
  // There's room for every question, and no page is empty.
  claim 4 * (result - 1) < quiz.count <= 4 * result

  (quiz.count - 1) / rows_per_page + 1
}

// Making and drawing a page use no ports, so that it depends on the seed and the options alone.
pub fn Page.new(quiz: Quiz, number: Int) -> Page uses nothing {
  require 1 <= number <= page_count(quiz)

  // No question is skipped or repeated.
  claim 4 * (number - 1) + result.items.size == min(4 * number, quiz.count)
  claim every row, item in result.items { item.number == 4 * (number - 1) + row + 1 }

  first = (number - 1) * rows_per_page
  items = List.filled_by(min(rows_per_page, quiz.count - first), row => quiz.item(first + row))
  Page { quiz, number, items }
}

pub fn Page.quiz_svg(self, version: Version, title: Title? = none) -> Text uses nothing {
  header: Html = """
    <text x='752' y='34' text-anchor='end'>Name ____________________________</text>
    <text x='8' y='60'>A flat sheet passes through each solid. Circle the true shape of the cut. It may be turned, flipped or resized.</text>
    """
  @laid_out(version, title, "", header, @items.map(item => quiz_row(item.in_version(version))))
}

pub fn Page.key_svg(self, version: Version, title: Title? = none) -> Text uses nothing {
  header: Html = """
    <text x='8' y='60'>Each solid is pulled apart at its cut. Under each wrong choice is the mistake that leads to it.</text>
    """
  rows = @items.map(item => key_row(item.in_version(version)))
  @laid_out(version, title, key_suffix, header, rows)
}

// Returns the whole SVG file. `suffix` goes after the title.
fn Page.laid_out(
  self,
  version: Version,
  title: Title?,
  suffix: Str,
  header: Html,
  rows: [Html],
) -> Text {
  require version <= @quiz.versions

  var placed = List<Html>()
  for at, row in rows {
    placed.push("""
      <g class='row' transform='translate(0 {header_height + at * row_height})'>
      <line class='divider' x1='8' x2='752'/>
      {row}</g>
      """)
  }

  words = "{title?.words else usual_title}{suffix}"
  top_line: Html = if title is none {
    "<text class='title' x='8' y='34'>{words}</text>"
  } else {
    "{hidden_comment}\n{@fitted_title(words)}"
  }

  drawing: Html = """
    <svg xmlns='http://www.w3.org/2000/svg' width='190mm' height='254mm' viewBox='0 0 760 1016'>
    <title>{words}</title>
    {style}<rect width='760' height='1016' fill='white'/>
    {top_line}
    {@version_label(version)}{header}
    {placed}
    {@footer(version)}
    </svg>
    """
  drawing.into_text() + "\n"
}

fn Page.fitted_title(self, words: Str) -> Html {
  room = if @quiz.versions > 1 { room_before_version } else { room_before_name }
  fit = Lettering.fitting(words, room)
  "<text class='title' x='8' y='34' style='font-size: {fit.size}px' textLength='{fit.width}' lengthAdjust='spacingAndGlyphs' xml:space='preserve'>{words}</text>"
}

// This goes between the title and the student's name.
fn Page.version_label(self, version: Version) -> Html {
  number = @quiz.label(version) else return ""
  "<text class='heading' x='392' y='34'>Version {number}</text>\n"
}

fn Page.footer(self, version: Version) -> Html {
  words = @quiz.description(@quiz.label(version))
  label = "Page {@number} of {page_count(@quiz)}"
  size = words.size + label.size
  if size <= footer_line_size { return bottom_line(words, label) }

  // Break at a space near the middle, since the longest footer needs most of both lines.
  upper = words.first_bytes(size / 2 + footer_break_past_middle).cut_last(' ').0
  """
    <text class='small' x='8' y='993'>{upper}</text>
    {bottom_line(words[upper.size + 1..], label)}
    """
}

fn bottom_line(left: Str, right: Str) -> Html {
  """
    <text class='small' x='8' y='1006'>{left}</text>
    <text class='small' x='752' y='1006' text-anchor='end'>{right}</text>
    """
}

fn quiz_row(item: Item) -> Html {
  question = item.question
  var parts: List<Html> = [
    figures.sliced(question.cut, question.view, picture_middle, picture_room),
    heading(item, "{item.number}. {capitalized(item.kind.title)}"),
  ]

  for position, choice in question.choices {
    parts.push(card(position, choice.outline, "card", "#ffe2a0"))
  }

  Html.join(parts)
}

fn key_row(item: Item) -> Html {
  question = item.question
  cut = question.cut
  sides = cut.sides.size
  reason = "The {tilt_phrase(cut.plane.tilt)} crosses {sides} of {cut.solid.faces.size} faces, so the cut has {sides} sides."
  verdict = "{letter(question.answer)}, {polygon_name(cut.polygon())}"
  var parts: List<Html> = [
    figures.pulled_apart(cut, question.view, picture_middle, picture_room),
    heading(item, "{item.number}. {capitalized(item.kind.title)}: {verdict}"),
    "<text x='{column_left}' y='46'>{reason}</text>\n",
  ]

  for position, choice in question.choices {
    (class, fill) = if position == question.answer {
      ("right", figures.cut_color)
    } else {
      ("card", "#dfe5ec")
    }

    parts.push(card(position, choice.outline, class, fill))
    parts.push(caption(position, choice.mistake?.explanation else "✓ the true shape"))
  }

  Html.join(parts)
}

table tilt_phrase(tilt: Tilt) -> Text {
  0    => "level sheet"
  90   => "upright sheet"
  else => "sheet, at {tilt}° from level,"
}

// Writes a line under the card for each line of the words.
fn caption(position: Position, words: Str) -> Html {
  x = card_left(position) + card_size / 2
  var lines = List<Html>()
  for at, line in words.lines() {
    y = card_top + card_size + 33 + 13 * at
    lines.push("<text class='small' x='{x}' y='{y}' text-anchor='middle'>{line}</text>\n")
  }

  Html.join(lines)
}

fn heading(item: Item, words: Str) -> Html {
  grade = item.grade()
  """
    <text class='heading' x='{column_left}' y='28'>{words}</text>
    <text class='small' x='752' y='28' text-anchor='end'>{grade.name} {pips(grade)}</text>
    """
}

table pips(grade: Grade) -> Str {
  :easy   => "●○○"
  :medium => "●●○"
  :hard   => "●●●"
}

fn card_left(position: Position) -> Int { column_left + position * card_pitch }

fn card(position: Position, outline: Outline, class: Str, fill: Str) -> Html {
  left = card_left(position)
  middle = vec2(F64(left + card_size / 2), F64(card_top + card_size / 2))
  canvas = Canvas.at_scale(outline.points(), middle, choice_width / F64(outlines.width))
  """
    <rect class='{class}' x='{left}' y='{card_top}' width='{card_size}' height='{card_size}' rx='7'/>
    {canvas.polygon("choice", fill, outline.points())}
    <text class='letter' x='{middle.x}' y='{card_top + card_size + 18}' text-anchor='middle'>{letter(position)}</text>
    """
}

fn capitalized(words: Str) -> Text { words[..1].upper_ascii() + words[1..] }
