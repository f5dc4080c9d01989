// Helpers that make drawings for the tests.
import ./drawing { Drawing, Point }

// Reads rows of dots and hashes that have spaces between them. The last row is at y = `bottom`.
pub fn drawn(picture: Str, bottom: Int = 0) -> Drawing {
  rows = picture.words().list()
  var ink = Set<Point>()
  for row, cells in rows {
    for x, cell in cells.bytes {
      if cell == '#' { ink.add(Point { x, y: bottom + rows.size - 1 - row }) }
    }
  }

  Drawing { ink, width: rows[0].size }
}

// The range is small, so that generated shapes often interlock.
pub type Offset = Int where -3 <= it <= 4
pub data Dot { x: Offset, y: Offset }

pub fn scattered(dots: [Dot]) -> Drawing {
  Drawing { ink: Set.of(dots.map(dot => Point { x: dot.x, y: dot.y })), width: 2 }
}
