// Finds the text that a player will see in a translation file.
import ./escapes { Syntax }
import ./json_strings
import ./passage { Passage, is_on_line, on_line }
import ./problem { Rejected, rejected }

// The file's name gives its format. One that isn't known is read as plain text.
pub fn passages(file: Str, text: Str) -> List<Passage> {
  name = file.lower_ascii()
  if name.ends_with(".json") or name.ends_with(".jsonc") or name.ends_with(".arb") {
    json_strings.passages(file, text)
  } else if name.ends_with(".po") {
    from_po(file, text)
  } else if name.ends_with(".properties") {
    from_escaped_text(text, :properties)
  } else if name.ends_with(".xml") {
    from_escaped_text(text, :xml)
  } else {
    from_plain_text(text)
  }
}

fn from_plain_text(text: Str) -> List<Passage> {
  claim result.size == text.lines().size
  claim every index, line in text.lines() { is_on_line(result[index], index, line) }

  var found = List<Passage>()
  for index, line in text.lines() { found.push(on_line(index, line)) }
  found
}

// The lines are split first, so an escaped line break doesn't count in the places.
fn from_escaped_text(text: Str, syntax: Syntax) -> List<Passage> {
  var found = from_plain_text(text)
  for edit passage in found { passage.text = syntax.unescape(passage.text) }
  found
}

type PoField = context | id | plural_id | translation

fn PoField.parse(keyword: Str) -> PoField? {
  // A msgstr is never taken for an id, nor an id for a msgstr.
  claim if result is some(field) { (field == :translation) == keyword.starts_with("msgstr") }
  claim if keyword == "msgstr" { result == :translation }

  match keyword {
    "msgctxt" => :context
    "msgid" => :id
    "msgid_plural" => :plural_id
    "msgstr" => :translation
    else => {
      form = try (try keyword.strip_prefix("msgstr[")).strip_suffix("]")
      if form.trim().parse_digits(10) is none { none } else { :translation }
    }
  }
}

// A line that has a string. One with no keyword continues the field above it.
data PoLine { starts: PoField?, contents: Text }

// Whether the line is blank or a comment. In a file whose lines end with CR alone, a comment would
// hide all that follows it.
fn is_po_comment(line: Str) -> Bool {
  line.trim().is_empty() or (line.trim().starts_with("#") and not line.trim().has('\r'))
}

fn PoLine.parse(source: Str) -> PoLine? {
  line = source.trim()
  quote_at = line.find_or_end('"')
  contents = try unquote(line[quote_at..])
  if quote_at == 0 { return PoLine { starts: none, contents } }
  PoLine { starts: try PoField.parse(line[..quote_at].trim()), contents }
}

// A field of a catalog, and whether all its strings are empty.
spec data FieldSeen { kind: PoField, is_empty: Bool }

spec fn string_on(line: Str) -> PoLine? {
  opaque
  if is_po_comment(line) { none } else { PoLine.parse(line) }
}

// The fields on the first `count` lines.
spec fn fields_in(lines: [Str], count: Int) -> [FieldSeen] {
  require 0 <= count <= lines.size
  decreases count

  if count == 0 { return [] }
  earlier = fields_in(lines, count - 1)
  line = string_on(lines[count - 1]) else return earlier
  is_empty = line.contents.is_empty()
  if line.starts is some(kind) { return earlier + [FieldSeen { kind, is_empty }] }
  last = earlier.last() else return []
  earlier[..earlier.size - 1]
    + [FieldSeen { kind: last.kind, is_empty: last.is_empty and is_empty }]
}

// Whether line `at` has a string of a msgstr, other than one that follows an empty first msgid.
spec fn is_translation(lines: [Str], at: Int) -> Bool {
  require 0 <= at < lines.size

  fields = fields_in(lines, at + 1)
  string_on(lines[at]) is not none
    and fields.last()?.kind == :translation
    and not (fields.size == 2 and fields[0] == FieldSeen { kind: :id, is_empty: true })
}

// Whether the passages are the translations on the first `count` lines, each once and in order.
spec fn has_translations(found: [Passage], lines: [Str], count: Int) -> Bool {
  require 0 <= count <= lines.size
  decreases count

  if count == 0 { return found.is_empty() }
  at = count - 1
  if not is_translation(lines, at) { return has_translations(found, lines, at) }
  (found.last(), string_on(lines[at])) is (some(passage), some(line))
    and is_on_line(passage, at, line.contents)
    and has_translations(found[..found.size - 1], lines, at)
}

// Every msgstr of a gettext catalog counts, apart from the header's. That's the first entry, if it
// has no context and an empty msgid.
fn from_po(file: Str, text: Str) -> List<Passage> {
  claim if succeeds { has_translations(result, text.lines(), text.lines().size) }

  // No line is passed over because it couldn't be read.
  claim if succeeds {
    every each in text.lines() { is_po_comment(each) or string_on(each) is not none }
  }

  // A file is refused only for such a line, or for a string that comes before any keyword.
  claim if fails {
    any at, each in text.lines() {
      not is_po_comment(each)
        and (string_on(each) is none or fields_in(text.lines(), at + 1).is_empty())
    }
  }

  lines = text.lines()
  var found = List<Passage>(), field: PoField? = none, fields_seen = 0, is_header = true
  for index, source in lines {
    spec seen = fields_in(lines, index)

    invariant fields_seen == seen.size and field == seen.last()?.kind
    invariant is_header
      == (seen.is_empty()
        or (seen[0] == FieldSeen { kind: :id, is_empty: true }
          and (seen.size == 1 or (seen.size == 2 and field == :translation))))
    invariant has_translations(found, lines, index)
    invariant every i in 0..index { is_po_comment(lines[i]) or string_on(lines[i]) is not none }

    if is_po_comment(source) { continue }
    line = PoLine.parse(source) else fail not_po(file, index)
    current = line.starts else field else fail not_po(file, index)
    field = current
    if line.starts is not none { fields_seen += 1 }
    is_header = is_header and match fields_seen {
      1 => current == :id and line.contents.is_empty()
      2 => current == :translation
      else => false
    }

    if current == :translation and not is_header { found.push(on_line(index, line.contents)) }
  }

  found
}

fn not_po(file: Str, index: Int) -> Rejected {
  rejected("{file}:{index + 1}", "this isn't a line of a PO file, or it has an unknown escape")
}

// Reads one string, with nothing before or after it.
fn unquote(quoted: Str) -> Text? {
  inside = try (try quoted.strip_prefix("\"")).strip_suffix("\"")
  var text = "", is_escaped = false
  for character in inside.chars {
    if is_escaped {
      text.push_char(try unescape(character))
      is_escaped = false
    } else if character == '\\' {
      is_escaped = true
    } else if character == '"' {
      return none
    } else {
      text.push_char(character)
    }
  }

  if is_escaped { none } else { text }
}

table unescape(letter: Char) -> Char? {
  'n'         => '\n'
  't'         => '\t'
  'r'         => '\r'
  'a'         => '\u{7}'
  'b'         => '\u{8}'
  'v'         => '\u{b}'
  'f'         => '\u{c}'
  '"' or '\\' => letter
  else        => none
}
