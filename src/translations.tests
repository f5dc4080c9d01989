// The tests of each format share these helpers.
import ./problem { Rejected }

pub fn found_in(file: Str, text: Str) -> List<Text> {
  found = passages(file, text) catch Rejected(input) {
    return input.problems.map(each => "error: {each.text()}")
  }

  found.map(passage => "{passage.place}: {passage.text}")
}

// The characters that are hardest on a reader, and any other.
pub table Awkward | character: Char | in_po: Str {
  quote           | '"'             | `\"`
  backslash       | '\\'            | `\\`
  newline         | '\n'            | `\n`
  tab             | '\t'            | `\t`
  line_return     | '\r'            | `\r`
  bell            | '\u{7}'         | `\a`
  backspace       | '\u{8}'         | `\b`
  line_tab        | '\u{b}'         | `\v`
  form_feed       | '\u{c}'         | `\f`
  hash            | '#'             | "#"
  space           | ' '             | " "
  letter_n        | 'n'             | "n"
  order_mark      | '\u{feff}'      | "\u{feff}"
}

pub type Symbol = awkward(Awkward) | other(Char)

pub fn Symbol.character(self) -> Char {
  match self {
    :awkward(each) => each.character
    :other(character) => character
  }
}

pub fn in_utf16_escapes(character: Char) -> Text {
  code = Int(character)
  if code < 0x10000 { return "\\u{code.hex(4)}" }
  "\\u{(0xd800 + (code - 0x10000) / 0x400).hex(4)}\\u{(0xdc00 + code % 0x400).hex(4)}"
}

test "all of a plain file counts" {
  expect found_in("pl.csv", "key,żółw\r\n\\u00e9") == ["line 1: key,żółw", `line 2: \u00e9`]
}
