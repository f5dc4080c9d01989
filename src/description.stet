// The font description, which is JSON. README.md says how a game draws with it.
import json { Json }
import ./font { Font }
import ./glyph { Glyph, is_picture_of }
import ./spacing { advance_of, is_closest }

// `kerning` has the characters that sit closer than `advance` when they follow this one.
pub data Entry {
  char: Text,
  code: Int,
  advance: Int,
  top: Int,
  rows: List<Text>,
  kerning: Map<Text, Int>,
}

pub Entry is Json

fn key_of(character: Char) -> Text { "{character}" }

// What a game adds to the pen when `next` follows the entry's character.
pub spec fn kerning_in(entry: Entry, next: Char) -> Int { entry.kerning.get(key_of(next)) else 0 }

// Whether the entry has the letter's pixels and advance, and its kerning with every character of
// the font and with no other.
pub spec fn describes(entry: Entry, source: Font, character: Char, letter: Glyph) -> Bool {
  entry.char == "{character}"
    and entry.code == Int(character)
    and is_picture_of(entry.rows, entry.top, letter)
    and entry.advance == advance_of(source.spacing, letter)
    and (every next, following in source.glyphs {
      is_closest(source.spacing, letter, following.value, kerning_in(entry, next))
    })
    and every key, amount in entry.kerning {
      amount < 0 and any next, _ in source.glyphs { key == "{next}" }
    }
}

fn entry_for(source: Font, character: Char, letter: Glyph) -> Entry {
  claim describes(result, source, character, letter)

  var kerning = Map<Text, Int>()
  for next, following in source.glyphs {
    // No other character has this key, so no pair's kerning is overwritten.
    prove every other, _ in source.glyphs {
      if key_of(other) == key_of(next) { other == next }
    }

    amount = source.spacing.kerning(letter, following.value)
    if amount != 0 { kerning[key_of(next)] = amount }
  }

  Entry {
    char: "{character}",
    code: Int(character),
    advance: source.spacing.advance(letter),
    top: letter.top(),
    rows: letter.rows(),
    kerning,
  }
}

// Whether this is what the description should have as its piece number `at`: the line's metrics, an
// entry and a separator for each glyph, and the closing brackets.
pub spec fn is_piece(piece: [u8], source: Font, at: Int) -> Bool {
  glyphs = source.glyphs.entry_list()
  if at <= 0 {
    metrics = "\"ascent\":{source.ascent},\"descent\":{source.descent}"
    return piece == "\{\"line_height\":{source.ascent + source.descent},{metrics},\"glyphs\":["
  }

  if at > 2 * glyphs.size { return piece == "\n]}\n" }
  if at % 2 == 1 {
    return piece == if at == 1 { "\n" } else { ",\n" }
  }

  listed = glyphs[at / 2 - 1]
  any entry: Entry {
    json.spells(piece, entry) and describes(entry, source, listed.key, listed.value.value)
  }
}

// Each glyph has its own line, which suits a diff. They're passed on one at a time, since the pairs
// of a large font add up to far more than the font does.
pub fn write<E>(source: Font, add: fn([u8]) fails E) {
  add(
    "\{\"line_height\":{source.ascent + source.descent},"
      + "\"ascent\":{source.ascent},\"descent\":{source.descent},\"glyphs\":["
  )
  var separator = "\n"
  for character, letter in source.glyphs {
    add(separator)
    add(json.encode(entry_for(source, character, letter.value)))
    separator = ",\n"
  }

  add("\n]}\n")
}

// All that `write` passes on, in order. This is here for its claims, since `write` can't make any
// about its own calls of `add`.
pub fn pieces(source: Font) -> List<List<u8>> {
  claim result.size == 2 * source.glyphs.size + 2
  claim every at, piece in result { is_piece(piece, source, at) }

  var written = List<List<u8>>()
  write(source, piece => {
    invariant every at, earlier in written { is_piece(earlier, source, at) }

    written.push(piece)
  })

  written
}

// A game that draws `text` from its characters' entries, and moves its pen as README.md says, never
// puts one letter's hash on or beside another's.
pub proof fn drawn_letters_never_touch(source: Font, text: [Char], entries: [Entry], pens: [Int]) {
  require entries.size == text.size and pens.size == text.size
  require every i, character in text {
    source.glyphs.get(character) is some(letter)
      and describes(entries[i], source, character, letter.value)
  }

  require every i in 1..text.size {
    pens[i] == pens[i - 1] + entries[i - 1].advance + kerning_in(entries[i - 1], text[i])
  }

  claim every j in 0..text.size {
    every i in 0..j { not hashes_touch(entries[i], entries[j], pens[j] - pens[i]) }
  }

  letters = text.map(character => source.glyphs[character].value)
  spacing.stay_apart(source.spacing, letters, pens)

  // An entry's hashes are its letter's pixels.
  prove every j in 0..text.size {
    every i in 0..j { not hashes_touch(entries[i], entries[j], pens[j] - pens[i]) }
  } by {
    hashes_are_ink(entries[i], entries[j], letters[i], letters[j], pens[j] - pens[i])
  }
}

proof fn hashes_are_ink(left: Entry, right: Entry, first: Glyph, second: Glyph, distance: Int) {
  require is_picture_of(left.rows, left.top, first) and is_picture_of(right.rows, right.top, second)

  claim if hashes_touch(left, right, distance) { spacing.touches(first, second, distance) }
}

spec fn hashes_touch(left: Entry, right: Entry, distance: Int) -> Bool {
  any row_a, a in left.rows {
    any row_b, b in right.rows {
      -1 <= (left.top - row_a) - (right.top - row_b) <= 1 and any x_a in 0..a.size {
        any x_b in 0..b.size {
          a[x_a] == '#' and b[x_b] == '#' and -1 <= x_b + distance - x_a <= 1
        }
      }
    }
  }
}

// Whether a game has put each character of `text` at its pen, as README.md says.
pub spec fn is_laid_out(source: Font, text: [Char], entries: [Entry], pens: [Int]) -> Bool {
  entries.size == text.size
    and pens.size == text.size
    and (every i, character in text {
      source.glyphs.get(character) is some(letter)
        and describes(entries[i], source, character, letter.value)
    })
    and (if text.size > 0 { pens[0] == 0 })
    and every i in 1..text.size {
      pens[i] == pens[i - 1] + entries[i - 1].advance + kerning_in(entries[i - 1], text[i])
    }
}

// With `digits`, two lines that differ only in their digits have every character in the same place.
pub proof fn counters_hold_still(
  source: Font,
  text: [Char],
  entries: [Entry],
  pens: [Int],
  new_text: [Char],
  new_entries: [Entry],
  new_pens: [Int],
) {
  require source.digits is not none and new_text.size == text.size
  require is_laid_out(source, text, entries, pens)
  require is_laid_out(source, new_text, new_entries, new_pens)
  require every i in 0..text.size {
    new_text[i] == text[i] or ('0' <= text[i] <= '9' and '0' <= new_text[i] <= '9')
  }

  claim every i in 0..text.size { new_pens[i] == pens[i] }

  prove every i in 0..text.size { new_entries[i].advance == entries[i].advance }
  prove every i in 1..text.size {
    kerning_in(new_entries[i - 1], new_text[i]) == kerning_in(entries[i - 1], text[i])
  } by {
    left = source.glyphs[text[i - 1]].value
    right = source.glyphs[text[i]].value
    prove is_closest(source.spacing, left, right, kerning_in(entries[i - 1], text[i]))
    prove is_closest(source.spacing, left, right, kerning_in(new_entries[i - 1], new_text[i]))
  }
}
