// The characters that a translation uses and the font lacks.
import printf
import unicode
import ./font { Font }
import ./labels
import ./recipes
import ./translations { Passage }

pub data Lack { count: Int, first_place: Text }

// Characters are compared as they're stored, since that's how a game looks them up.
pub fn lacking(source: Font, passages: [Passage]) -> Map<Char, Lack> {
  claim every character: Char {
    result.has(character) == (is_lacking(source, character) and is_used(passages, character))
  }

  var found = Map<Char, Lack>()
  for passage in passages {
    characters = passage.text.char_list()
    spec earlier = found
    for i, character in characters {
      invariant every other: Char {
        found.has(other)
          == (earlier.has(other) or (is_lacking(source, other) and characters[..i].has(other)))
      }

      if character is '\t' | '\n' | '\r' or source.glyphs.has(character) { continue }
      edit lack =
        found.get_or_insert_by(character, () => Lack { count: 0, first_place: passage.place })
      lack.count += 1
    }
  }

  found
}

// Tabs and line breaks move the pen, so they need no glyph.
pub spec fn is_lacking(source: Font, character: Char) -> Bool {
  not source.glyphs.has(character) and character is not '\t' | '\n' | '\r'
}

pub spec fn is_used(passages: [Passage], character: Char) -> Bool {
  any passage in passages { passage.text.char_list().has(character) }
}

// The least work that would add the character.
fn advice(source: Font, character: Char) -> Text {
  if character is '\u{300}'..='\u{36f}' { return "a separate accent: save the text as NFC" }
  recipe = recipes.standard(character, base => source.glyphs.has(base)) else return "draw it"
  _ = source.parts.assemble(recipe) catch obstacle { return "to compose it, {obstacle.text()}" }
  "compose {labels.show(character)}"
}

pub fn report(source: Font, file: Str, found: Map<Char, Lack>) -> Text {
  name = printf.replace_control_chars(file)
  if found.is_empty() { return "{name}: nothing is missing\n" }

  var rows = List<List<Text>>()
  for character in found.keys().sorted() {
    lack = found[character]
    rows.push([
      "  {labels.code(character)}",
      if labels.is_visible(character) { "{character}" } else { "" },
      lack.count.with_noun("use", "uses"),
      printf.replace_control_chars(lack.first_place),
      advice(source, character),
    ])
  }

  "{name}: {found.size.with_noun("character is", "characters are")} missing\n"
    + unicode.format_table(rows, [:left, :left, :left, :left, :left])
}
