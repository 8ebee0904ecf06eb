// Tells a page of any quiz or key from a file of the user's own, which may quote a page or have one
// pasted inside it.
import markup
import ./documents { Document }

// Pages are written with these words, and known by them. Pages that are already saved have them
// too, so `is_page` has to go on knowing them exactly.
pub const usual_title = "What the Slice Shows"
pub const key_suffix = ": Key"

// A page with a teacher's title can't be known by its title, so it has this as well.
pub const hidden_comment: Html = "<!-- A page made by slice, the maker of cross-section quizzes -->"

const usual_key_title = "{usual_title}{key_suffix}"
const hidden_words = "{hidden_comment.text().trim_prefix("<!--").trim_suffix("-->")}"

// A page is an SVG drawing that has, directly in its outermost element, either a usual title as its
// own or the hidden comment. Only its first title is its own.
pub fn is_page(contents: [u8]) -> Bool {
  decoded = documents.from_utf16(contents)
  var drawing = Document.of(decoded?.bytes else contents) else return false
  if drawing.root != "svg" { return false }

  var is_first_title = true
  while drawing.next_child() is some(child) {
    match child {
      :comment(words) => if words == hidden_words { return true }
      :element(name, words) => if name == "title" and is_first_title {
        if words == usual_title or words == usual_key_title { return true }
        is_first_title = false
      }
    }
  }

  false
}
