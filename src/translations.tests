pub fn found_in(file: Str, text: Str) -> List<Text> {
  found = passages(file, text) catch Rejected(input) {
    return input.problems.map(each => "error: {each.text()}")
  }

  found.map(passage => "{passage.place}: {passage.text}")
}

test "all of a plain file counts" {
  expect found_in("pl.csv", "key,żółw\r\n\\u00e9") == ["line 1: key,żółw", `line 2: \u00e9`]
}

test "a catalog's translations count, and its header, ids and comments don't" {
  catalog = [
    `# Übersetzung`,
    `msgid ""`,
    `msgstr ""`,
    `"Last-Translator: Zoë\n"`,
    "",
    `msgid ""`,
    `"Open"`,
    `msgstr "\"Öffnen\""`,
    `  "a\\b\n"`,
    `msgctxt "bag"`,
    `msgid "apple"`,
    `msgid_plural "apples"`,
    `msgstr[0] "Apfel"`,
    `msgstr[1] "Äpfel"`,
    `#~ msgstr "alt"`,
  ]

  expect found_in("de.po", catalog.join("\n"))
    == [`line 8: "Öffnen"`, "line 9: a\\b\n", "line 13: Apfel", "line 14: Äpfel"]
}

test "a catalog needs no header" {
  expect found_in("de.po", "msgid \"a\"\nmsgstr \"ä\"") == ["line 2: ä"]
}

test "a damaged catalog is refused" {
  line = each(`"stray"`, `msgstr`, `msgstr "open`, `msgstr "\"`, `msgsrt "a"`, `msgstr "\303"`)
  expect found_in("de.po", line)
    == ["error: de.po:1: this isn't a line of a PO file, or it has an unknown escape"]
}

// Each of these once hid a translation inside an id or a comment, or counted a comment as one.
test "a line that has more than one string is refused" {
  line = each(
    `msgid "a" msgstr "ä"`,
    `msgstr "a" # not "ä"`,
    "msgid \"a\"\rmsgstr \"ä\"\r",
    "# comment\rmsgid \"a\"\rmsgstr \"ä\"\r",
  )

  expect found_in("de.po", line)
    == ["error: de.po:1: this isn't a line of a PO file, or it has an unknown escape"]
}

test "a plural form that lacks its outer quotes is refused" {
  expect found_in("pl.po", `msgstr[0] Otwórz "%s"`)
    == ["error: pl.po:1: this isn't a line of a PO file, or it has an unknown escape"]
}

test "text outside the quotes is never passed over, wherever it is on a line" {
  keyword = each("", "msgctxt", "msgid", "msgid_plural", "msgstr", "msgstr[0]", "msgstr[12]")
  line = "{keyword} \"\""
  expect not found_in("de.po", "msgid \"a\"\n{line}").any(found => found.starts_with("error"))

  // The last place but one is between the quotes.
  at = each(0..=line.size)
  if at == line.size - 1 { return }
  stray = each("ä", " zu ", "[ä]")
  expect found_in("de.po", "msgid \"a\"\n{line[..at]}{stray}{line[at..]}")
    == ["error: de.po:2: this isn't a line of a PO file, or it has an unknown escape"]
}

test "only the first entry can be the header, and only if it has an empty msgid and nothing else" {
  expect found_in("de.po", `msgstr "ä"`) == ["line 1: ä"]
  expect found_in("de.po", "msgid \"\"\nmsgstr \"h\"\nmsgid \"\"\nmsgstr \"ä\"") == ["line 4: ä"]
  expect found_in("de.po", "msgid \"\"\nmsgid_plural \"a\"\nmsgstr[0] \"ä\"") == ["line 3: ä"]
  expect found_in("de.po", "msgctxt \"\"\nmsgid \"\"\nmsgstr \"ä\"") == ["line 3: ä"]
}

// The characters that are hardest on a reader, and any other.
pub table Awkward | character: Char | in_po: Str {
  quote           | '"'             | `\"`
  backslash       | '\\'            | `\\`
  newline         | '\n'            | `\n`
  tab             | '\t'            | `\t`
  line_return     | '\r'            | `\r`
  bell            | '\u{7}'         | `\a`
  backspace       | '\u{8}'         | `\b`
  line_tab        | '\u{b}'         | `\v`
  form_feed       | '\u{c}'         | `\f`
  hash            | '#'             | "#"
  space           | ' '             | " "
  letter_n        | 'n'             | "n"
  order_mark      | '\u{feff}'      | "\u{feff}"
}

pub type Symbol = awkward(Awkward) | other(Char)

pub fn Symbol.character(self) -> Char {
  match self {
    :awkward(each) => each.character
    :other(character) => character
  }
}

// A field's strings. Those after the first continue it on lines of their own.
data Strings { first: List<Symbol>, more: List<List<Symbol>> }

data CatalogEntry {
  has_comments: Bool,
  context: Strings?,
  id: Strings,
  plural: (Strings, Strings)?,
  translation: Strings,
}

// The lines of a catalog, and what should be found in them.
data Catalog { lines: List<Text> = [], expected: List<Text> = [] }

fn Catalog.add(edit self, keyword: Str, strings: Strings, counts: Bool) {
  for at, symbols in [strings.first] + strings.more {
    characters = symbols.map(symbol => symbol.character())
    written = characters.map(character => {
      awkward = Awkward.all.first_where(each => each.character == character)
      "{awkward?.in_po else "{character}"}"
    })

    @lines.push("{if at == 0 { keyword } else { "" }} \"{written.join("")}\"")
    text = characters.map(character => "{character}").join("")
    if counts { @expected.push("line {@lines.size}: {text}") }
  }
}

test "just the msgstrs of a random catalog are found" (entries: List<CatalogEntry>, is_crlf: Bool) {
  var catalog = Catalog {}
  for at, entry in entries {
    if entry.has_comments { catalog.lines += ["", "#, fuzzy", `#~ msgstr "ü"`] }
    if entry.context is some(context) { catalog.add("msgctxt", context, counts: false) }
    catalog.add("msgid", entry.id, counts: false)
    if entry.plural is some((id, translation)) {
      catalog.add("msgid_plural", id, counts: false)
      catalog.add("msgstr[0]", entry.translation, counts: true)
      catalog.add("msgstr[1]", translation, counts: true)
    } else {
      has_no_id = entry.id.first.is_empty() and entry.id.more.all(more => more.is_empty())
      is_header = at == 0 and entry.context is none and has_no_id
      catalog.add("msgstr", entry.translation, counts: not is_header)
    }
  }

  text = catalog.lines.join(if is_crlf { "\r\n" } else { "\n" })
  expect found_in("de.po", text) == catalog.expected
}

pub fn in_utf16_escapes(character: Char) -> Text {
  code = Int(character)
  if code < 0x10000 { return "\\u{code.hex(4)}" }
  "\\u{(0xd800 + (code - 0x10000) / 0x400).hex(4)}\\u{(0xdc00 + code % 0x400).hex(4)}"
}

// The formats that are read by lines and have escapes, with the character that starts an escape.
table Markup | opener: Char {
  properties | '\\'
  xml        | '&'
}

// One of the ways to escape a character. A .properties file has no decimals and no extra zeros.
data Spelling { is_named: Bool, is_decimal: Bool, is_capital: Bool, zeros: Zeros }
type Zeros = Int where 0 <= it <= 30

table Special | character: Char | in_xml: Str {
  ampersand   | '&'             | "&amp;"
  less        | '<'             | "&lt;"
  greater     | '>'             | "&gt;"
  quote       | '"'             | "&quot;"
  apostrophe  | '\''            | "&apos;"
}

fn Markup.escape(self, character: Char, spelling: Spelling) -> Text {
  if self == :properties {
    if spelling.is_named and character == '\\' { return `\\` }
    escape = in_utf16_escapes(character)
    return if spelling.is_capital { escape.upper_ascii().replace("U", "u") } else { escape }
  }

  special = Special.all.first_where(each => each.character == character)
  if spelling.is_named and special is some(found) { return found.in_xml }
  zeros = "0".repeat(spelling.zeros)
  if spelling.is_decimal { return "&#{zeros}{Int(character)};" }
  digits = Int(character).hex(1)
  "&#x{zeros}{if spelling.is_capital { digits.upper_ascii() } else { digits }};"
}

// None of these is an escape, even if another of them or an escape comes next.
fn Markup.near_misses(self) -> List<Text> {
  listed = match self {
    :properties => `\u \u2 \u20a \u20ag \u+20a \u20aż \U20AC \uu20ac \ud83d -\ude00 \n \ż &#8364;`
    :xml =>
      `& &# &#; &#x &#x; &#8364 &#x20ac &#20ac; &#X20AC; &#+65; &#-65; &#6ż; &#xD83D; &#xDE00;`
        + ` &#x110000; &#4294967361; &#18446744073709551681; &amp &AMP; &nbsp; &; \u20ac \\`
  }

  listed.words().map(word => "{word}")
}

type Piece =
  | plain(Symbol)
  | escaped(Symbol, Spelling)
  | special(Special, Spelling)
  | escaped_twice(Symbol, Spelling)
  | near_miss(u8)

// How the piece is written, and what a player sees.
fn Markup.write(self, piece: Piece) -> (Text, Text) {
  match piece {
    // The space keeps it from completing a near miss.
    :plain(symbol) => {
      character = symbol.character()
      if character == @opener or character is '\n' | '\r' { return ("", "") }
      (" {character}", " {character}")
    }
    :escaped(symbol, spelling) => (@escape(symbol.character(), spelling), "{symbol.character()}")
    :special(special, spelling) => (@escape(special.character, spelling), "{special.character}")
    :escaped_twice(symbol, spelling) => {
      once = @escape(symbol.character(), spelling)
      (once.replace("{@opener}", @escape(@opener, spelling)), once)
    }
    :near_miss(choice) => {
      choices = @near_misses()
      (choices[choice % choices.size], choices[choice % choices.size])
    }
  }
}

test "a random .properties or .xml file reads as the characters that were written" (
  lines: List<List<Piece>>,
  markup: Markup,
  is_crlf: Bool,
) {
  var text = "", expected = List<Text>()
  for index, pieces in lines {
    written = pieces.map(piece => markup.write(piece))
    text.add("#ö={written.map(each => each.0).join("")}{if is_crlf { "\r\n" } else { "\n" }}")
    expected.push("line {index + 1}: #ö={written.map(each => each.1).join("")}")
  }

  expect found_in("de.{markup.name}", text) == expected
  expect found_in("DE.{markup.name.upper_ascii()}", text) == expected
  expect found_in("de.{markup.name}.txt", text) == found_in("de.txt", text)
}

test "a broken escape counts as it's written, and hides no escape after it" {
  markup = each(Markup.all)
  for broken in markup.near_misses() {
    smile = markup.escape('😀', Spelling {
      is_named: false,
      is_decimal: false,
      is_capital: false,
      zeros: 0,
    })

    expect found_in("de.{markup.name}", "{broken}{smile}{broken}\n{markup.opener}")
      == ["line 1: {broken}😀{broken}", "line 2: {markup.opener}"]
  }
}
