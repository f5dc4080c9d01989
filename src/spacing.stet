// How closely letters can sit.
import ./glyph { Glyph }

// The most that a setting can be, which is far beyond any pixel font.
pub const max_pixels = 1000

pub type Pixels = Int where 0 <= it <= max_pixels
pub type Gap = Int where 1 <= it <= max_pixels

// `gap` is the number of blank columns that are kept between two letters' ink. `tuck` is the most
// that a pair may be closed up by, if the font limits that.
pub data Spacing { gap: Gap = 1, tuck: Pixels? = none }

// Whether there are at least `gap` blank columns between the two letters' ink, in the same row and
// in rows that are next to each other, when `right` starts `distance` columns after `left`.
pub spec fn is_clear(left: Glyph, right: Glyph, distance: Int, gap: Int) -> Bool {
  every p in left.ink {
    every q in right.ink {
      if -1 <= p.y - q.y <= 1 { q.x + distance - p.x > gap }
    }
  }
}

// Whether a pixel of one letter is on or beside a pixel of the other, even diagonally.
pub spec fn touches(left: Glyph, right: Glyph, distance: Int) -> Bool {
  any p in left.ink {
    any q in right.ink { -1 <= p.y - q.y <= 1 and -1 <= q.x + distance - p.x <= 1 }
  }
}

// The advance that README.md gives a letter.
pub spec fn advance_of(spacing: Spacing, letter: Glyph) -> Int {
  if letter.fixed_advance is some(fixed) { fixed } else { letter.width + spacing.gap }
}

// Whether a fixed advance, if `left` has one, keeps a blank column before `right`.
pub spec fn leaves_room(left: Glyph, right: Glyph) -> Bool {
  if left.fixed_advance is some(fixed) { is_clear(left, right, fixed, 1) }
}

// Whether README.md lets a pair be closed up by this many columns. It's written without the code's
// helpers, so that a slip in one of them shows.
pub spec fn may_close_up(spacing: Spacing, left: Glyph, right: Glyph, columns: Int) -> Bool {
  if columns <= 0 or left.ink.is_empty() or right.ink.is_empty() { return columns == 0 }
  if left.fixed_advance is not none or right.fixed_advance is not none { return false }
  2 * columns <= min(left.width, right.width) + spacing.gap
    and (if spacing.tuck is some(most) { columns <= most })
    and is_clear(left, right, left.width + spacing.gap - columns, spacing.gap)
}

// Whether the kerning closes the pair up as far as it may be.
pub spec fn is_closest(spacing: Spacing, left: Glyph, right: Glyph, kerning: Int) -> Bool {
  may_close_up(spacing, left, right, -kerning)
    and not may_close_up(spacing, left, right, 1 - kerning)
}

// How far the pen moves past a letter, before kerning.
pub fn Spacing.advance(self, letter: Glyph) -> Int {
  letter.fixed_advance else (letter.width + @gap)
}

// A letter gives up at most half of its advance to each neighbor. Otherwise a narrow one could
// slide so far under an overhang, as in "T.T", that the letters on either side of it met. A space
// gives up nothing, and nor does a pair that has a fixed advance on either side.
fn Spacing.max_tuck(self, left: Glyph, right: Glyph) -> Int {
  if left.ink.is_empty() or right.ink.is_empty() { return 0 }
  if left.fixed_advance is not none or right.fixed_advance is not none { return 0 }
  half = min(@advance(left), @advance(right)) / 2
  min(half, @tuck else half)
}

// What to add to `left`'s advance when `right` follows it. It's 0 or negative.
pub fn Spacing.kerning(self, left: Glyph, right: Glyph) -> Int {
  claim is_closest(self, left, right, result)

  // That's the rule. This is the harm that it has to prevent, said without `may_close_up`.
  claim if leaves_room(left, right) { not touches(left, right, @advance(left) + result) }

  var tuck = @max_tuck(left, right)
  for row, entry in left.outline {
    invariant every p in left.ink {
      every q in right.ink {
        if p.y < left.bottom + row and -1 <= p.y - q.y <= 1 { tuck <= left.width - 1 - p.x + q.x }
      }
    }

    span = entry else continue
    start = first_ink_near(right, left.bottom + row) else continue
    tuck = min(tuck, left.width - 1 - span.last + start)
  }

  -tuck
}

// The smallest advance for `left` that keeps a blank column between its ink and that of `right`.
pub fn least_advance(left: Glyph, right: Glyph) -> Int {
  claim is_clear(left, right, result, 1)
  claim result == 0 or not is_clear(left, right, result - 1, 1)

  var least = 0
  for row, entry in left.outline {
    invariant every p in left.ink {
      every q in right.ink {
        if p.y < left.bottom + row and -1 <= p.y - q.y <= 1 { q.x + least - p.x > 1 }
      }
    }

    span = entry else continue
    start = first_ink_near(right, left.bottom + row) else continue
    least = max(least, span.last + 2 - start)
  }

  least
}

// The leftmost column that has ink in row y, or in the row above or below it.
fn first_ink_near(letter: Glyph, y: Int) -> Int? {
  claim every q in letter.ink {
    if -1 <= y - q.y <= 1 { result is some(x) and x <= q.x }
  }

  claim if result is some(x) {
    any q in letter.ink { -1 <= y - q.y <= 1 and q.x == x }
  }

  row = y - letter.bottom
  leftmost(first_ink(letter, row - 1), leftmost(first_ink(letter, row), first_ink(letter, row + 1)))
}

fn first_ink(letter: Glyph, row: Int) -> Int? {
  entry = try letter.outline.get(row)
  entry?.first
}

fn leftmost(a: Int?, b: Int?) -> Int? {
  if a is some(x) and b is some(y) { min(x, y) } else { a else b }
}

// The column at which each letter of a line starts.
pub fn Spacing.positions(self, letters: [Glyph]) -> List<Int> {
  claim result.size == letters.size

  // No two letters touch, whether they're neighbors or not, unless a fixed advance is too small.
  claim every j in 0..letters.size {
    every i in 0..j {
      if leaves_room(letters[i], letters[j]) {
        not touches(letters[i], letters[j], result[j] - result[i])
      }
    }
  }

  // They stay in order, so moving the end of a line to the right is safe too.
  claim every j in 0..letters.size {
    every i in 0..j {
      result[i] <= result[j]
        and if leaves_room(letters[i], letters[j]) {
          is_clear(letters[i], letters[j], result[j] - result[i], 1)
        }
    }
  }

  // A game that follows the font description puts them in the same places.
  claim every i in 1..letters.size {
    result[i] == result[i - 1] + @advance(letters[i - 1]) + @kerning(letters[i - 1], letters[i])
  }

  if letters.is_empty() { return [] }
  var starts: List<Int> = [0]
  for at in 1..letters.size {
    // Earlier letters end before the middle of the latest one, and the next starts no sooner.
    invariant every i in 0..at - 1 {
      starts[i] + @advance(letters[i]) <= starts[at - 1] + @advance(letters[at - 1]) / 2
    }

    previous = letters[at - 1]
    starts.push(starts[at - 1] + @advance(previous) + @kerning(previous, letters[at]))
  }

  starts
}

// On any line whose pairs are closed up no further than they may be, no two letters touch.
pub proof fn stay_apart(spacing: Spacing, letters: [Glyph], starts: [Int]) {
  require starts.size == letters.size
  require every left in letters {
    every right in letters { leaves_room(left, right) }
  }

  require every i in 1..letters.size {
    unkerned = starts[i - 1] + advance_of(spacing, letters[i - 1])
    may_close_up(spacing, letters[i - 1], letters[i], unkerned - starts[i])
  }

  claim every j in 0..letters.size {
    every i in 0..j { not touches(letters[i], letters[j], starts[j] - starts[i]) }
  }

  // Earlier letters end before the middle of the latest one.
  prove every j in 1..letters.size {
    every i in 0..j {
      2 * (starts[i] + advance_of(spacing, letters[i]) - starts[j])
        <= advance_of(spacing, letters[j])
    }
  }
}
