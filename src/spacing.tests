import ./shapes { Dot, drawn, scattered }

fn kerning_of(left: Str, right: Str, spacing: Spacing = Spacing {}) -> Int {
  spacing.kerning(Glyph(drawn(left)), Glyph(drawn(right)))
}

const capital_t = "##### ..#.. ..#.. ..#.. ..#.."

test "a low letter tucks under an overhang" {
  expect kerning_of(capital_t, "### #.# ###") == -2
  expect kerning_of("### #.# ###", capital_t) == -2
  expect kerning_of(capital_t, capital_t) == 0
}

test "a letter that would touch the overhang diagonally doesn't tuck" {
  expect kerning_of(capital_t, "### #.# #.# ###") == 0
}

test "a wider gap is kept, and the font's limit is obeyed" {
  expect kerning_of("#.. #.. #.. ###", "### ..# ..# ..#", Spacing { gap: 3 }) == -2
  expect kerning_of(capital_t, "### #.# ###", Spacing { tuck: 1 }) == -1
  expect kerning_of(capital_t, "### #.# ###", Spacing { tuck: 0 }) == 0
}

test "a space keeps its width" {
  expect kerning_of(capital_t, "...") == 0
  expect kerning_of("...", capital_t) == 0
}

test "the letters on either side of a full stop stay apart" {
  letters: List<Glyph> = [Glyph(drawn(capital_t)), Glyph(drawn("#")), Glyph(drawn(capital_t))]
  expect Spacing {}.positions(letters) == [0, 5, 6]
}

// The model slides the right letter in a column at a time, and compares every pair of pixels.
fn slide(left: Glyph, right: Glyph, gap: Int, limit: Int?) -> Int {
  if left.ink.is_empty() or right.ink.is_empty() { return 0 }
  var moved = 0
  loop {
    next = moved + 1
    start = left.width + gap - next
    is_crowded = left.ink.any(p => right.ink.any(q => {
      (p.y - q.y).abs() <= 1 and start + q.x - p.x - 1 < gap
    }))

    is_past_half = 2 * next > left.width + gap or 2 * next > right.width + gap
    if is_crowded or is_past_half or (limit is some(most) and next > most) { return -moved }
    moved = next
  }
}

type Small = Int where 1 <= it <= 3

test "kerning matches sliding the letters together" (
  a: List<Dot>,
  b: List<Dot>,
  gap: Small,
  tuck: Small?,
) {
  left = Glyph(scattered(a))
  right = Glyph(scattered(b))
  spacing = Spacing { gap, tuck: if tuck is some(most) { most } else { none } }
  expect spacing.kerning(left, right) == slide(left, right, gap, spacing.tuck)
}
