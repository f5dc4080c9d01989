// A finished letter: its ink, trimmed to a box, and the outline that spacing is worked out from.
import ./drawing { Drawing, Point }

// The columns of the first and the last ink in a row.
pub data Span { first: Int, last: Int }

// The box's left edge is x = 0, and its lowest row is y = `bottom`. `outline` has an entry for each
// row of the box, from the bottom up, which is none if that row has no ink. A digit has a
// `fixed_advance` if its font has the setting `digits`.
pub type Glyph {
  pub readonly ink: List<Point>,
  pub readonly width: Size,
  pub readonly bottom: Int,
  pub readonly outline: List<Span?>,
  pub readonly fixed_advance: Size?,
}
  // All the ink is inside the box, and inside the outline.
  claim every p in @ink {
    0 <= p.x < @width and is_covered(@outline, p.y - @bottom, p.x)
  }
  // The outline is no wider than the ink.
  claim every row, entry in @outline {
    if entry is some(span) {
      has_ink(@ink, span.first, @bottom + row) and has_ink(@ink, span.last, @bottom + row)
    }
  }

pub spec fn is_covered(outline: [Span?], row: Int, x: Int) -> Bool {
  0 <= row < outline.size and outline[row] is some(span) and span.first <= x <= span.last
}

pub spec fn has_ink(ink: [Point], x: Int, y: Int) -> Bool {
  any p in ink { p.x == x and p.y == y }
}

// Whether the glyph has the drawing's ink and no other, moved sideways so that it starts at x = 0,
// in a box that's no wider than the ink.
pub spec fn is_trimmed(letter: Glyph, drawing: Drawing) -> Bool {
  if drawing.ink.is_empty() {
    return letter.ink.is_empty() and letter.width == drawing.width
  }

  (any p in letter.ink { p.x == letter.width - 1 }) and any leftmost in drawing.ink {
    (every p in drawing.ink { has_ink(letter.ink, p.x - leftmost.x, p.y) })
      and every p in letter.ink { has_ink(drawing.ink.keys(), p.x + leftmost.x, p.y) }
  }
}

// Whether there's a hash at (x, y), in rows whose top edge is `top` pixels above the baseline.
pub spec fn has_hash(rows: [Text], top: Int, x: Int, y: Int) -> Bool {
  row = top - 1 - y
  0 <= row < rows.size and 0 <= x < rows[row].size and rows[row][x] == '#'
}

// Whether the rows have a hash for each pixel of the letter, and dots everywhere else.
pub spec fn is_picture_of(rows: [Text], top: Int, letter: Glyph) -> Bool {
  (every p in letter.ink { has_hash(rows, top, p.x, p.y) }) and every row, cells in rows {
    cells.size == letter.width and every x in 0..cells.size {
      cells[x] == if has_ink(letter.ink, x, top - 1 - row) { '#' } else { '.' }
    }
  }
}

// Trims the blank columns and rows from around a drawing. One with no ink, such as the space, keeps
// the width that it was drawn with.
pub fn Glyph.new(drawing: Drawing, fixed_advance: Size? = none) -> Glyph {
  claim is_trimmed(result, drawing)
  claim result.fixed_advance == fixed_advance

  // No pixel is listed twice, which `is_trimmed` would allow.
  claim result.ink.size == drawing.ink.size

  drawn = drawing.ink.keys()
  first = drawn.first()
    else return Glyph { ink: [], width: drawing.width, bottom: 0, outline: [], fixed_advance }

  var left = first.x, right = first.x, bottom = first.y, top = first.y
  for at, p in drawn {
    invariant every q in drawn[..at] { left <= q.x <= right and bottom <= q.y <= top }
    invariant (any q in drawn { q.x == left }) and any q in drawn { q.x == right }

    left = min(left, p.x)
    right = max(right, p.x)
    bottom = min(bottom, p.y)
    top = max(top, p.y)
  }

  ink = drawn.map(p => Point { x: p.x - left, y: p.y })
  outline = outline_of(ink, bottom, top - bottom + 1)
  Glyph { ink, width: right - left + 1, bottom, outline, fixed_advance }
}

fn outline_of(ink: [Point], bottom: Int, height: Size) -> List<Span?> {
  claim every p in ink { is_covered(result, p.y - bottom, p.x) }
  claim every row, entry in result {
    if entry is some(span) {
      has_ink(ink, span.first, bottom + row) and has_ink(ink, span.last, bottom + row)
    }
  }

  var outline: List<Span?> = List.filled(height, none)
  for p in ink {
    span = outline[p.y - bottom] else Span { first: p.x, last: p.x }
    outline[p.y - bottom] = Span { first: min(span.first, p.x), last: max(span.last, p.x) }
  }

  outline
}

pub fn Glyph.height(self) -> Size { @outline.size }

// How far the top of the box is above the baseline.
pub fn Glyph.top(self) -> Int { @bottom + @height() }

// The box in dots and hashes, from the top row down.
pub fn Glyph.rows(self) -> List<Text> {
  claim is_picture_of(result, @top(), self)

  paint(@ink, @width, @top(), @height()).map(row => dots_and_hashes(row))
}

// Returns a grid whose first row is y = top - 1. All the ink has to be inside it.
pub fn paint(ink: [Point], width: Size, top: Int, height: Size) -> List<List<Bool>> {
  claim result.size == height and every row in result { row.size == width }

  // A cell is set just where there's ink, and no ink is left off the grid.
  claim every p in ink {
    0 <= top - 1 - p.y < height and 0 <= p.x < width and result[top - 1 - p.y][p.x]
  }

  claim every row in 0..height {
    every x in 0..width {
      if result[row][x] { has_ink(ink, x, top - 1 - row) }
    }
  }

  var grid = List.filled(height, List.filled(width, false))
  for p in ink { grid[top - 1 - p.y][p.x] = true }

  grid
}

pub fn dots_and_hashes(row: [Bool]) -> Text {
  claim result.size == row.size
  claim every x, is_ink in row {
    result[x] == if is_ink { '#' } else { '.' }
  }

  var text = ""
  for is_ink in row {
    text.push(if is_ink { '#' } else { '.' })
  }

  text
}
