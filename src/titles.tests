import system

expect Title("Period 3").words == "Period 3"
expect Title(" \u{a0}a  &  b\u{3000} ").words == "a  &  b"
expect Title("") fails :blank
expect Title("  \u{a0} ") fails :blank

test "a title has up to 40 code points, however many bytes they take" {
  character = each("x", "é", "立", "🧊")
  expect Title(character).words == character
  expect Title("  {character.repeat(40)}  ").words == character.repeat(40)
  expect Title(character.repeat(41)) fails :too_long
}

test "an accent that's typed apart counts, and stays apart" {
  expect Title("e\u{301}".repeat(20)).words == "e\u{301}".repeat(20)
  expect Title("e\u{301}".repeat(20) + "e") fails :too_long
}

test "a control character is refused, even at either end" {
  control = each("\t", "\n", "\r", "\u{1b}", "\u{7f}", "\u{85}", "\u{2028}", "\u{2029}", "\u{202e}")
  for typed in ["{control}a", "a{control}b", "a{control}", "{control}"] {
    expect Title(typed) fails :control
  }
}

test "what an SVG file can't hold is refused" {
  for typed in ["a\u{fffe}", "a\u{ffff}"] { expect Title(typed) fails :not_text }
  for byte in 0x80..=0xff {
    expect Title(system.decode_file_name(['a', u8(byte)])) fails :not_text
  }
}

test "joiners and marks of direction are kept, since some writing needs them" {
  typed = each("👩\u{200d}🏫", "می\u{200c}روم", "כיתה 3\u{200f}")
  expect Title(typed).words == typed
}
