// Finds the translations in a gettext catalog, or PO file.
import ./passage { Passage, is_on_line, on_line }
import ./problem { Rejected, rejected }

// Every msgstr counts, apart from the header's. That's the first entry, if it has no context and an
// empty msgid.
pub fn passages(file: Str, text: Str) -> List<Passage> {
  claim if succeeds { has_translations(result, text.lines(), text.lines().size) }

  // No line is passed over because it couldn't be read.
  claim if succeeds {
    every each in text.lines() { is_comment(each) or string_on(each) is not none }
  }

  // A file is refused only for such a line, or for a string that comes before any keyword.
  claim if fails {
    any at, each in text.lines() {
      not is_comment(each)
        and (string_on(each) is none or fields_in(text.lines(), at + 1).is_empty())
    }
  }

  lines = text.lines()
  var found = List<Passage>(), field: Field? = none, header = Header.not_begun
  for index, source in lines {
    spec seen = fields_in(lines, index)

    invariant field == seen.last()?.kind and header == header_after(seen)
    invariant has_translations(found, lines, index)
    invariant every i in 0..index { is_comment(lines[i]) or string_on(lines[i]) is not none }

    if is_comment(source) { continue }
    line = Line.parse(source) else fail unreadable(file, index)
    field = line.starts else field else fail unreadable(file, index)
    header = advance(header, line.starts, line.contents.is_empty())
    if field == :translation and header == :over { found.push(on_line(index, line.contents)) }
  }

  found
}

// How much of the header has been read. It's also `over` once the catalog is known to have none.
type Header = not_begun | in_id | in_translation | over

// Moves on by a line that has a string. `starts` is none if that continues the field above it.
table advance(header: Header, starts: Field?, is_empty: Bool) -> Header {
  :not_begun      | some(:id)          | true => :in_id
  :in_id          | none               | true => :in_id
  :in_id          | some(:translation) | _    => :in_translation
  :in_translation | none               | _    => :in_translation
  _               | _                  | _    => :over
}

fn unreadable(file: Str, index: Int) -> Rejected {
  rejected("{file}:{index + 1}", "this isn't a line of a PO file, or it has an unknown escape")
}

type Field = context | id | plural_id | translation

fn Field.parse(keyword: Str) -> Field? {
  // A msgstr is never taken for an id, nor an id for a msgstr.
  claim if result is some(field) { (field == :translation) == keyword.starts_with("msgstr") }
  claim if keyword == "msgstr" { result == :translation }

  match keyword {
    "msgctxt" => :context
    "msgid" => :id
    "msgid_plural" => :plural_id
    "msgstr" => :translation
    else => {
      form = try (try keyword.strip_prefix("msgstr[")).strip_suffix("]")
      if form.trim().parse_digits(10) is none { none } else { :translation }
    }
  }
}

// A line that has a string. One with no keyword continues the field above it.
data Line { starts: Field?, contents: Text }

// Whether the line is blank or a comment. In a file whose lines end with CR alone, a comment would
// hide all that follows it.
fn is_comment(line: Str) -> Bool {
  line.trim().is_empty() or (line.trim().starts_with("#") and not line.trim().has('\r'))
}

fn Line.parse(source: Str) -> Line? {
  line = source.trim()
  quote_at = line.find_or_end('"')
  contents = try unquote(line[quote_at..])
  if quote_at == 0 { return Line { starts: none, contents } }
  Line { starts: try Field.parse(line[..quote_at].trim()), contents }
}

// Reads one string, with nothing before or after it.
fn unquote(quoted: Str) -> Text? {
  inside = try (try quoted.strip_prefix("\"")).strip_suffix("\"")
  var text = "", is_escaped = false
  for character in inside.chars {
    if is_escaped {
      text.push_char(try escaped_character(character))
      is_escaped = false
    } else if character == '\\' {
      is_escaped = true
    } else if character == '"' {
      return none
    } else {
      text.push_char(character)
    }
  }

  if is_escaped { none } else { text }
}

// What a backslash and this letter stand for.
table escaped_character(letter: Char) -> Char? {
  'n'         => '\n'
  't'         => '\t'
  'r'         => '\r'
  'a'         => '\u{7}'
  'b'         => '\u{8}'
  'v'         => '\u{b}'
  'f'         => '\u{c}'
  '"' or '\\' => letter
  else        => none
}

// A field of a catalog, and whether all its strings are empty.
spec data FieldSeen { kind: Field, is_empty: Bool }

spec fn string_on(line: Str) -> Line? {
  opaque
  if is_comment(line) { none } else { Line.parse(line) }
}

// The fields on the first `count` lines.
spec fn fields_in(lines: [Str], count: Int) -> [FieldSeen] {
  require 0 <= count <= lines.size
  decreases count

  if count == 0 { return [] }
  earlier = fields_in(lines, count - 1)
  line = string_on(lines[count - 1]) else return earlier
  is_empty = line.contents.is_empty()
  if line.starts is some(kind) { return earlier + [FieldSeen { kind, is_empty }] }
  last = earlier.last() else return []
  earlier[..earlier.size - 1]
    + [FieldSeen { kind: last.kind, is_empty: last.is_empty and is_empty }]
}

// How much of the header these fields make up.
spec fn header_after(fields: [FieldSeen]) -> Header {
  empty_id = FieldSeen { kind: :id, is_empty: true }
  match fields {
    [] => :not_begun
    [first] if first == empty_id => :in_id
    [first, second] if first == empty_id and second.kind == :translation => :in_translation
    else => :over
  }
}

// Whether line `at` has a string of a msgstr, other than one that follows an empty first msgid.
spec fn is_translation(lines: [Str], at: Int) -> Bool {
  require 0 <= at < lines.size

  fields = fields_in(lines, at + 1)
  string_on(lines[at]) is not none
    and fields.last()?.kind == :translation
    and not (fields.size == 2 and fields[0] == FieldSeen { kind: :id, is_empty: true })
}

// Whether the passages are the translations on the first `count` lines, each once and in order.
spec fn has_translations(found: [Passage], lines: [Str], count: Int) -> Bool {
  require 0 <= count <= lines.size
  decreases count

  if count == 0 { return found.is_empty() }
  at = count - 1
  if not is_translation(lines, at) { return has_translations(found, lines, at) }
  (found.last(), string_on(lines[at])) is (some(passage), some(line))
    and is_on_line(passage, at, line.contents)
    and has_translations(found[..found.size - 1], lines, at)
}
