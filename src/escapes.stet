// Reads the escapes in a line of a .properties or an .xml file.
import scan

// Each escape starts with its syntax's `opener`.
pub table Syntax | opener: Ascii {
  properties     | '\\'
  xml            | '&'
}

// Goes from left to right, once, so what an escape stands for is never read as part of another.
// Anything that isn't an escape of a character stays as it's written.
pub fn Syntax.unescape(self, line: Str) -> Text {
  var text = "", rest = line
  loop {
    (plain, after) = rest.cut(@opener)
    text.add(plain)
    if after is none { return text }

    rest = rest[plain.size..]
    (character, size) = @escape_at(rest) else (Char(@opener), 1)
    text.push_char(character)
    rest = rest[size..]
  }
}

// The character of the escape that the text starts with, and the escape's size.
fn Syntax.escape_at(self, text: Str) -> (Char, Size)? {
  match self {
    :properties => if text.starts_with(`\\`) { ('\\', 2) } else { scan.unicode_escape(text) }
    :xml => xml_name_at(text) else xml_number_at(text)
  }
}

table XmlName | written: Str | character: Char {
  ampersand   | "&amp;"      | '&'
  less        | "&lt;"       | '<'
  greater     | "&gt;"       | '>'
  quote       | "&quot;"     | '"'
  apostrophe  | "&apos;"     | '\''
}

fn xml_name_at(text: Str) -> (Char, Size)? {
  name = try XmlName.all.first_where(each => text.starts_with(each.written))
  (name.character, name.written.size)
}

const hex_digits = ascii_set("0123456789abcdefABCDEF")

fn xml_number_at(text: Str) -> (Char, Size)? {
  if not text.starts_with("&#") { return none }
  (start, radix) = if text.starts_with("&#x") { (3, 16) } else { (2, 10) }
  end = text.bytes.skip(start, hex_digits)
  if text.get(end) != ';' { return none }
  code = try u32.of(try text[start..end].parse_digits(radix))
  (try Char.of(code), end + 1)
}
