// The font description, which is JSON. README.md says how a game draws with it.
import json { Json }
import ./font { Font }
import ./glyph { Glyph }

// `kerning` has the characters that sit closer than `advance` when they follow this one.
pub data Entry {
  char: Text,
  code: Int,
  advance: Int,
  top: Int,
  rows: List<Text>,
  kerning: Map<Text, Int>,
}

pub Entry is Json

fn entry_for(source: Font, character: Char, letter: Glyph) -> Entry {
  var kerning = Map<Text, Int>()
  for next, following in source.glyphs {
    amount = source.spacing.kerning(letter, following.value)
    if amount != 0 { kerning["{next}"] = amount }
  }

  Entry {
    char: "{character}",
    code: Int(character),
    advance: source.spacing.advance(letter),
    top: letter.top(),
    rows: letter.rows(),
    kerning,
  }
}

// Each glyph has its own line, which suits a diff. They're passed on one at a time, since the pairs
// of a large font add up to far more than the font does.
pub fn write<E>(source: Font, add: fn([u8]) fails E) {
  add("\{\"line_height\":{source.ascent + source.descent},")
  add("\"ascent\":{source.ascent},\"descent\":{source.descent},\"glyphs\":[")
  var separator = "\n"
  for character, letter in source.glyphs {
    add(separator)
    add(json.encode(entry_for(source, character, letter.value)))
    separator = ",\n"
  }

  add("\n]}\n")
}
