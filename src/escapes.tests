import ./translations { Symbol, found_in, in_utf16_escapes }

// The formats that are read by lines and have escapes, with the character that starts an escape.
table Markup | opener: Char {
  properties | '\\'
  xml        | '&'
}

// One of the ways to escape a character. A .properties file has no decimals and no extra zeros.
data Spelling { is_named: Bool, is_decimal: Bool, is_capital: Bool, zeros: Zeros }
type Zeros = Int where 0 <= it <= 30

table Special | character: Char | in_xml: Str {
  ampersand   | '&'             | "&amp;"
  less        | '<'             | "&lt;"
  greater     | '>'             | "&gt;"
  quote       | '"'             | "&quot;"
  apostrophe  | '\''            | "&apos;"
}

fn Markup.escape(self, character: Char, spelling: Spelling) -> Text {
  if self == :properties {
    if spelling.is_named and character == '\\' { return `\\` }
    escape = in_utf16_escapes(character)
    return if spelling.is_capital { escape.upper_ascii().replace("U", "u") } else { escape }
  }

  special = Special.all.first_where(each => each.character == character)
  if spelling.is_named and special is some(found) { return found.in_xml }
  zeros = "0".repeat(spelling.zeros)
  if spelling.is_decimal { return "&#{zeros}{Int(character)};" }
  digits = Int(character).hex(1)
  "&#x{zeros}{if spelling.is_capital { digits.upper_ascii() } else { digits }};"
}

// None of these is an escape, even if another of them or an escape comes next.
fn Markup.near_misses(self) -> List<Text> {
  listed = match self {
    :properties => `\u \u2 \u20a \u20ag \u+20a \u20aż \U20AC \uu20ac \ud83d -\ude00 \n \ż &#8364;`
    :xml =>
      `& &# &#; &#x &#x; &#8364 &#x20ac &#20ac; &#X20AC; &#+65; &#-65; &#6ż; &#xD83D; &#xDE00;`
        + ` &#x110000; &#4294967361; &#18446744073709551681; &amp &AMP; &nbsp; &; \u20ac \\`
  }

  listed.words().map(word => "{word}")
}

type Piece =
  | plain(Symbol)
  | escaped(Symbol, Spelling)
  | special(Special, Spelling)
  | escaped_twice(Symbol, Spelling)
  | near_miss(u8)

// How the piece is written, and what a player sees.
fn Markup.write(self, piece: Piece) -> (Text, Text) {
  match piece {
    // The space keeps it from completing a near miss.
    :plain(symbol) => {
      character = symbol.character()
      if character == @opener or character is '\n' | '\r' { return ("", "") }
      (" {character}", " {character}")
    }
    :escaped(symbol, spelling) => (@escape(symbol.character(), spelling), "{symbol.character()}")
    :special(special, spelling) => (@escape(special.character, spelling), "{special.character}")
    :escaped_twice(symbol, spelling) => {
      once = @escape(symbol.character(), spelling)
      (once.replace("{@opener}", @escape(@opener, spelling)), once)
    }
    :near_miss(choice) => {
      choices = @near_misses()
      (choices[choice % choices.size], choices[choice % choices.size])
    }
  }
}

test "a random .properties or .xml file reads as the characters that were written" (
  lines: List<List<Piece>>,
  markup: Markup,
  is_crlf: Bool,
) {
  var text = "", expected = List<Text>()
  for index, pieces in lines {
    written = pieces.map(piece => markup.write(piece))
    text.add("#ö={written.map(each => each.0).join("")}{if is_crlf { "\r\n" } else { "\n" }}")
    expected.push("line {index + 1}: #ö={written.map(each => each.1).join("")}")
  }

  expect found_in("de.{markup.name}", text) == expected
  expect found_in("DE.{markup.name.upper_ascii()}", text) == expected
  expect found_in("de.{markup.name}.txt", text) == found_in("de.txt", text)
}

test "a broken escape counts as it's written, and hides no escape after it" {
  markup = each(Markup.all)
  for broken in markup.near_misses() {
    smile = markup.escape('😀', Spelling {
      is_named: false,
      is_decimal: false,
      is_capital: false,
      zeros: 0,
    })

    expect found_in("de.{markup.name}", "{broken}{smile}{broken}\n{markup.opener}")
      == ["line 1: {broken}😀{broken}", "line 2: {markup.opener}"]
  }
}
