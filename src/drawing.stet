// A letter or an accent as the artist drew it, and how the two are put together.

// x grows to the right and y grows upward. The row that stands on the baseline has y = 0.
pub data Point { x: Int, y: Int }

// Where on a letter an accent can go. In a sheet, `mark` stands for a blank cell that has the
// anchor, and its capital for an inked one.
pub table Anchor | mark: Char {
  top            | 't'
  bottom         | 'b'
  left           | 'l'
  right          | 'r'
  middle         | 'm'
  ogonek         | 'o'
}

// `width` is the number of columns that were drawn, with or without ink.
pub data Drawing { ink: Set<Point>, width: Size, anchors: Map<Anchor, Point> = Map() }

// An accent is moved until its `pin` lies on the letter's `anchor`.
pub data Accent { drawing: Drawing, pin: Point, anchor: Anchor }

// Whether the accent's `cell` lies at `spot`, when its pin is at `target`.
pub spec fn lands(accent: Accent, cell: Point, target: Point, spot: Point) -> Bool {
  spot.x - target.x == cell.x - accent.pin.x and spot.y - target.y == cell.y - accent.pin.y
}

// Whether the letter has every pixel of the accent, with its pin at `target`.
pub spec fn shows(letter: Drawing, accent: Accent, target: Point) -> Bool {
  every cell in accent.drawing.ink {
    any spot in letter.ink { lands(accent, cell, target, spot) }
  }
}

// Where one of the accent's cells ends up, when its pin is at `target`.
fn Accent.move(self, cell: Point, target: Point) -> Point {
  Point { x: cell.x - @pin.x + target.x, y: cell.y - @pin.y + target.y }
}

// Returns none if the letter lacks the accent's anchor. That anchor is used up, and the accent's
// own anchors replace the letter's, so that a second accent can stack on the first.
pub fn Drawing.with_accent(self, accent: Accent) -> Drawing? {
  claim (result is not none) == @anchors.has(accent.anchor)
  claim if result is some(built) and @anchors.get(accent.anchor) is some(target) {
    (every p in @ink { built.ink.has(p) })
      and shows(built, accent, target)
      and every p in built.ink {
        @ink.has(p) or any q in accent.drawing.ink { lands(accent, q, target, p) }
      }
  }

  target = try @anchors.get(accent.anchor)
  var built = self
  for p in accent.drawing.ink { built.ink.add(accent.move(p, target)) }
  _ = built.anchors.swap_remove(accent.anchor)
  for anchor, p in accent.drawing.anchors { built.anchors[anchor] = accent.move(p, target) }
  built
}
