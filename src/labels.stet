// How characters are named, in sheets and in messages.
import unicode

// Reads the character itself, its code as in U+00A0, or the word "space".
pub fn parse(label: Str) -> Char? {
  if label == "space" { return ' ' }
  if label.strip_prefix("U+") is some(digits) {
    return Char.of(try u32.of(try digits.parse_digits(16)))
  }

  if label.char_list() is [only] { return only }

  // Some editors save é as an e and a combining accent.
  if unicode.nfc(label).char_list() is [only] { only } else { none }
}

pub fn code(character: Char) -> Text { "U+{Int(character).hex(4).upper_ascii()}" }

// Whether the character shows by itself in a terminal.
pub fn is_visible(character: Char) -> Bool {
  unicode.is_printable(character) and not character.is_space() and unicode.char_width(character) > 0
}

// A label that `parse` reads back, and that's safe to print.
pub fn show(character: Char) -> Text {
  if is_visible(character) { "{character}" } else { code(character) }
}

expect parse("U+00e9") == 'é' and parse("e\u{301}") == 'é' and parse("U") == 'U'
expect parse("ab") is none and parse("U+") is none and parse("U+D800") is none
expect show(' ') == "U+0020" and show('\u{301}') == "U+0301" and show('ł') == "ł"

test "a character's label reads back" (character: Char) {
  expect parse(show(character)) == character
}
