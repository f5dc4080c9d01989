// The characters that a translation uses and the font lacks.
import printf
import unicode
import ./font { Font }
import ./labels
import ./passage { Passage }
import ./recipes

pub data Lack { count: Int, first_place: Text }

// Characters are compared as they're stored, since that's how a game looks them up.
pub fn lacking(source: Font, passages: [Passage]) -> Map<Char, Lack> {
  claim every character: Char {
    result.has(character) == (is_lacking(source, character) and is_used(passages, character))
  }

  claim every character, lack in result { is_tally(lack, passages, character) }

  var found = Map<Char, Lack>()
  for at, passage in passages {
    invariant every other: Char {
      found.has(other) == (is_lacking(source, other) and is_used(passages[..at], other))
    }

    invariant every other, lack in found { is_tally(lack, passages[..at], other) }

    characters = passage.text.char_list()
    spec earlier = found
    for i, character in characters {
      invariant every other: Char {
        found.has(other)
          == (earlier.has(other) or (is_lacking(source, other) and characters[..i].has(other)))
      }

      invariant every other, lack in found {
        lack.count == (earlier.get(other)?.count else 0) + characters[..i].count_of(other)
          and lack.first_place == (earlier.get(other)?.first_place else passage.place)
      }

      if character is '\t' | '\n' | '\r' or source.glyphs.has(character) { continue }
      edit lack =
        found.get_or_insert_by(character, () => Lack { count: 0, first_place: passage.place })
      lack.count += 1
    }
  }

  found
}

// Tabs and line breaks move the pen, so they need no glyph.
pub spec fn is_lacking(source: Font, character: Char) -> Bool {
  not source.glyphs.has(character) and character is not '\t' | '\n' | '\r'
}

pub spec fn is_used(passages: [Passage], character: Char) -> Bool {
  any passage in passages { passage.text.char_list().has(character) }
}

// Whether it has the number of times that the character is used, and the first place where it is.
pub spec fn is_tally(lack: Lack, passages: [Passage], character: Char) -> Bool {
  lack.count == passages.sum(passage => passage.text.char_list().count_of(character))
    and any at, first in passages {
      lack.first_place == first.place
        and first.text.char_list().has(character)
        and not is_used(passages[..at], character)
    }
}

// The general accents, and those of Arabic and kana.
fn is_separate_accent(character: Char) -> Bool {
  character is '\u{300}'..='\u{36f}' | '\u{653}'..='\u{655}' | '\u{3099}' | '\u{309a}'
}

// The least work that would add the character.
fn advice(source: Font, character: Char) -> Text {
  if is_separate_accent(character) { return "a separate accent: save the text as NFC" }
  recipe = recipes.standard(character, base => source.origins.get(base)) else return "draw it"
  _ = source.parts.assemble(recipe) catch obstacle { return "to compose it, {obstacle.text()}" }
  "compose {labels.show(character)}"
}

// Whether the row has the character's code, its count and its place.
spec fn is_row_for(row: [Text], character: Char, lack: Lack) -> Bool {
  row is [code, _, uses, place, _]
    and code == "  {labels.code(character)}"
    and uses == lack.count.with_noun("use", "uses")
    and place == printf.replace_control_chars(lack.first_place)
}

fn table_rows(source: Font, found: Map<Char, Lack>) -> List<List<Text>> {
  claim result.size == found.size
  claim every character, lack in found {
    any row in result { is_row_for(row, character, lack) }
  }

  var rows = List<List<Text>>()
  characters = found.keys().sorted()
  for at, character in characters {
    invariant rows.size == at
    invariant every i in 0..at { is_row_for(rows[i], characters[i], found[characters[i]]) }

    lack = found[character]
    rows.push([
      "  {labels.code(character)}",
      if labels.is_visible(character) { "{character}" } else { "" },
      lack.count.with_noun("use", "uses"),
      printf.replace_control_chars(lack.first_place),
      advice(source, character),
    ])
  }

  rows
}

pub fn report(source: Font, file: Str, found: Map<Char, Lack>) -> Text {
  name = printf.replace_control_chars(file)
  if found.is_empty() { return "{name}: nothing is missing\n" }

  "{name}: {found.size.with_noun("character is", "characters are")} missing\n"
    + unicode.format_table(table_rows(source, found), [:left, :left, :left, :left, :left])
}
