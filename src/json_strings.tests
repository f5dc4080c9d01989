import ./translations { Symbol, found_in, in_utf16_escapes }

test "JSON's strings count, with their escapes read, and its keys don't" {
  text = `{"menü": {"quit": "Wyjd\u017a", "tips": [1, null, "\ud83d\ude00"]}, "a": "x", "a": "y"}`
  expect found_in("PL.JSON", text) == ["menü.quit: Wyjdź", "menü.tips[2]: 😀", "a: x", "a: y"]
}

test "half of a surrogate pair counts as the replacement character" {
  expect found_in("pl.json", `["\ud83d"]`) == ["[0]: \u{fffd}"]
}

test "damaged JSON is refused" {
  damaged = each(`{"a": "b"`, "[".repeat(200) + "]".repeat(200))
  expect found_in("pl.json", damaged) is [message] and message.starts_with("error: pl.json: ")
}

test "a slash that starts no whole comment is a syntax error at that slash, wherever it is" {
  tokens = `{ "é/" : [ 1 , "/*" , null ] , "b" : true }`.words().list()
  space = each(" ", "\r\n", " // é\n", " /* é */ ", "\n/* é */", "/*\né*/")
  earlier = tokens[..each(0..=tokens.size)].map(token => "{token}{space}").join("")
  lines = earlier.split('\n').list()
  place: Text = if lines is [_, .., last] {
    "line {lines.size}, column {last.char_count() + 1}"
  } else {
    "byte {earlier.size}"
  }

  text = each("", "\u{feff}") + earlier + each("/", "/ note\n}", "/* note\n}", "/*/")
  expect found_in("a.jsonc", text)
    == ["error: a.jsonc: must be JSON, but has a syntax error at {place}"]
}

test "JSON may nest 100 deep" {
  comment = each("", "// A comment.\n")
  nested = comment + "[".repeat(100) + `"ä"` + "]".repeat(100)
  expect found_in("de.json", nested) == ["{"[0]".repeat(100)}: ä"]
  expect found_in("de.json", "[{nested}]") is [message] and message.starts_with("error: de.json: ")
}

type Value =
  | null
  | number(Int)
  | string(List<Symbol>)
  | list(List<Value>)
  | object(List<(Key, Value)>)

// With so few keys, they're often repeated.
table Key | text: Str {
  short   | "a"
  foreign | "menü"
}

// How a file is written: with `\u` escapes for everything, and with comments and trailing commas.
data Dialect { is_escaped: Bool, has_comments: Bool }

// Returns the value as JSON, and adds what should be found in it to `expected`.
fn as_json(value: Value, path: Str, dialect: Dialect, edit expected: List<Text>) -> Text {
  var inside = List<Text>()
  match value {
    :null => return "null"
    :number(number) => return "{number}"
    :string(symbols) => {
      text = symbols.map(symbol => "{symbol.character()}").join("")
      expected.push("{path}: {text}")
      if not dialect.is_escaped { return json.quote(text) }
      return "\"{symbols.map(symbol => in_utf16_escapes(symbol.character())).join("")}\""
    }
    :list(items) => for at, item in items {
      inside.push(as_json(item, "{path}[{at}]", dialect, edit expected))
    }
    :object(members) => for (key, member) in members {
      below: Text = if path == "" { key.text } else { "{path}.{key.text}" }
      inside.push("\"{key.text}\": {as_json(member, below, dialect, edit expected)}")
    }
  }

  body = if dialect.has_comments {
    inside.map(each => "/* \"ö\" */ {each}, // \"ü\"\n").join("")
  } else {
    inside.join(",\n")
  }

  if value is :list(_) { "[{body}]" } else { "\{{body}}" }
}

test "just the strings of a random JSON file are found" (value: Value, dialect: Dialect) {
  var expected = List<Text>()
  text = as_json(value, "", dialect, edit expected)
  for file in ["de.json", "de.jsonc", "de.arb", "DE.ARB", "de.JsonC"] {
    expect found_in(file, text) == expected
  }
}
