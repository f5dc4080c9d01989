// The box that a preview draws for a character that the font lacks, and the room that it needs.
import ./drawing { Drawing, Point }
import ./font { Font }
import ./glyph { Glyph }
import ./spacing { is_clear, touches }

// It stands on the baseline, and never exceeds the line height.
pub fn for_ascent(ascent: Int) -> Glyph {
  height = min(ascent, 5)
  var ink = Set<Point>()
  for y in 0..height {
    for x in 0..3 {
      if x != 1 or y == 0 or y == height - 1 { ink.add(Point { x, y }) }
    }
  }

  Glyph(Drawing { ink, width: 3 })
}

// The column at which each letter or box of a line starts. The setting `digits` was checked only
// against the font's own letters, so a digit could run into a box. The box moves right until none
// of the font's digits could, and the rest of the line moves with it. So swapping one digit for
// another still moves nothing.
pub fn positions(source: Font, characters: [Char], letters: [Glyph], box: Glyph) -> List<Int> {
  proved require letters.size == characters.size and box.fixed_advance is none
  proved require every i, character in characters {
    letters[i] == (source.glyphs.get(character)?.value else box)
  }

  // No two letters or boxes touch, whether they're neighbors or not.
  claim result.size == letters.size
  claim every j in 0..letters.size {
    every i in 0..j { not touches(letters[i], letters[j], result[j] - result[i]) }
  }

  // A line with no box is spaced as a game would space it.
  claim if every character in characters { source.glyphs.has(character) } {
    result == source.spacing.positions(letters)
  }

  pens = source.spacing.positions(letters)
  clearance = source.digit_clearance(box)
  var starts = List<Int>(), moved = 0, last_digit: Int? = none
  for at, pen in pens {
    invariant every i in 0..at {
      starts[i] <= pens[i] + moved
        and if letters[i].fixed_advance is not none {
          last_digit is some(digit) and starts[i] <= digit
        }
    }

    invariant every j in 0..at {
      every i in 0..j { is_clear(letters[i], letters[j], starts[j] - starts[i], 1) }
    }

    if last_digit is some(digit) and not source.glyphs.has(characters[at]) {
      moved = max(moved, digit + clearance - pen)
    }

    starts.push(pen + moved)
    if letters[at].fixed_advance is not none { last_digit = pen + moved }
  }

  starts
}
