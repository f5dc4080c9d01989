// Finds the text that a player will see in a translation file.
import json
import ./problem { rejected }

// `place` says where in its file the text is.
pub data Passage { place: Text, text: Text }

// The file's name gives its format. One that isn't known is read as plain text.
pub fn passages(file: Str, text: Str) -> List<Passage> {
  name = file.lower_ascii()
  if name.ends_with(".json") {
    from_json(file, text)
  } else if name.ends_with(".po") {
    from_po(file, text)
  } else {
    from_plain_text(text)
  }
}

fn on_line(index: Int, text: Str) -> Passage { Passage { place: "line {index + 1}", text } }

fn from_plain_text(text: Str) -> List<Passage> {
  var found = List<Passage>()
  for index, line in text.lines() { found.push(on_line(index, line)) }
  found
}

// Every string counts, apart from the keys.
fn from_json(file: Str, text: Str) -> List<Passage> {
  document = json.parse_with(text, json.Options {
    allow_duplicates: true,
    allow_comments: true,
  }) catch e {
    fail rejected(file, e.public_message())
  }

  var found = List<Passage>()
  add_strings(edit found, document.root(), "")
  found
}

fn add_strings(edit found: List<Passage>, node: json.Node, path: Str) {
  match node.value() {
    :text(text) => found.push(Passage { place: path, text })
    :list(items) => for at, item in items.list() { add_strings(edit found, item, "{path}[{at}]") }
    :object(members) => for member in members {
      add_strings(
        edit found,
        member.value,
        if path.is_empty() { member.name } else { "{path}.{member.name}" },
      )
    }
    :null | :bool(_) | :number(_) => {}
    :missing | :raw => panic("the document was parsed whole")
  }
}

type PoField = context | id | plural_id | translation

fn PoField.parse(keyword: Str) -> PoField? {
  match keyword {
    "msgctxt" => :context
    "msgid" => :id
    "msgid_plural" => :plural_id
    "msgstr" => :translation
    else => if keyword.starts_with("msgstr[") { :translation } else { none }
  }
}

// Every msgstr of a gettext catalog counts, apart from the header's. That's the first entry, if it
// has no context and an empty msgid.
fn from_po(file: Str, text: Str) -> List<Passage> {
  var found = List<Passage>(), field: PoField? = none, fields_seen = 0, is_header = true
  for index, source in text.lines() {
    line = source.trim()

    // In a file whose lines end with CR alone, a comment would hide all that follows it.
    if line.is_empty() or (line.starts_with("#") and not line.has('\r')) { continue }

    // A string with no keyword continues the field above it.
    quote_at = line.find_or_end('"')
    if quote_at > 0 {
      field = PoField.parse(line[..quote_at].trim())
      fields_seen += 1
    }

    (some(current), some(contents)) = (field, unquote(line[quote_at..])) else fail rejected(
      "{file}:{index + 1}",
      "this isn't a line of a PO file, or it has an unknown escape",
    )

    is_header = is_header and match fields_seen {
      1 => current == :id and contents.is_empty()
      2 => current == :translation
      else => false
    }

    if current == :translation and not is_header { found.push(on_line(index, contents)) }
  }

  found
}

// Reads one string, with nothing before or after it.
fn unquote(quoted: Str) -> Text? {
  inside = try (try quoted.strip_prefix("\"")).strip_suffix("\"")
  var text = "", is_escaped = false
  for character in inside.chars {
    if is_escaped {
      text.push_char(try unescape(character))
      is_escaped = false
    } else if character == '\\' {
      is_escaped = true
    } else if character == '"' {
      return none
    } else {
      text.push_char(character)
    }
  }

  if is_escaped { none } else { text }
}

table unescape(letter: Char) -> Char? {
  'n'         => '\n'
  't'         => '\t'
  'r'         => '\r'
  'a'         => '\u{7}'
  'b'         => '\u{8}'
  'v'         => '\u{b}'
  'f'         => '\u{c}'
  '"' or '\\' => letter
  else        => none
}
