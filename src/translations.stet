// Chooses how to read a translation file, to find the text that a player will see.
import ./escapes { Syntax }
import ./json_strings
import ./passage { Passage, is_on_line, on_line }
import ./po

// The file's name gives its format. One that isn't known is read as plain text.
pub fn passages(file: Str, text: Str) -> List<Passage> {
  name = file.lower_ascii()
  if name.ends_with(".json") or name.ends_with(".jsonc") or name.ends_with(".arb") {
    json_strings.passages(file, text)
  } else if name.ends_with(".po") {
    po.passages(file, text)
  } else if name.ends_with(".properties") {
    from_escaped_text(text, :properties)
  } else if name.ends_with(".xml") {
    from_escaped_text(text, :xml)
  } else {
    from_plain_text(text)
  }
}

fn from_plain_text(text: Str) -> List<Passage> {
  claim result.size == text.lines().size
  claim every index, line in text.lines() { is_on_line(result[index], index, line) }

  var found = List<Passage>()
  for index, line in text.lines() { found.push(on_line(index, line)) }
  found
}

// The lines are split first, so an escaped line break doesn't count in the places.
fn from_escaped_text(text: Str, syntax: Syntax) -> List<Passage> {
  var found = from_plain_text(text)
  for edit passage in found { passage.text = syntax.unescape(passage.text) }
  found
}
