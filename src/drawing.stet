// A letter or an accent as the artist drew it, and how the two are put together.

// x grows to the right and y grows upward. The row that stands on the baseline has y = 0.
pub data Point { x: Int, y: Int }

// Where on a letter an accent can go. In a sheet, `mark` stands for a blank cell that has the
// anchor, and its capital for an inked one.
pub table Anchor | mark: Char {
  top            | 't'
  bottom         | 'b'
  left           | 'l'
  right          | 'r'
  middle         | 'm'
  ogonek         | 'o'
}

// `width` is the number of columns that were drawn, with or without ink.
pub data Drawing { ink: Set<Point>, width: Size, anchors: Map<Anchor, Point> = Map() }

// An accent is moved until its `pin` lies on the letter's `anchor`.
pub data Accent { drawing: Drawing, pin: Point, anchor: Anchor }

// Whether the accent's `cell` lies at `spot`, when its pin is at `target`.
pub spec fn lands(accent: Accent, cell: Point, target: Point, spot: Point) -> Bool {
  spot.x - target.x == cell.x - accent.pin.x and spot.y - target.y == cell.y - accent.pin.y
}

// Whether the letter has every pixel of the accent, with its pin at `target`.
spec fn shows(letter: Drawing, accent: Accent, target: Point) -> Bool {
  every cell in accent.drawing.ink {
    any spot in letter.ink { lands(accent, cell, target, spot) }
  }
}

// Where one of the accent's cells ends up, when its pin is at `target`.
fn Accent.move(self, cell: Point, target: Point) -> Point {
  Point { x: cell.x - @pin.x + target.x, y: cell.y - @pin.y + target.y }
}

// Returns none if the letter lacks the accent's anchor. That anchor is used up, and the accent's
// own anchors replace the letter's, so that a second accent can stack on the first.
pub fn Drawing.with_accent(self, accent: Accent) -> Drawing? {
  // These claims are steps for the proof of Parts.assemble, whose rule is `is_stack`.
  claim (result is not none) == @anchors.has(accent.anchor)
  claim if result is some(built) and @anchors.get(accent.anchor) is some(target) {
    (every p in @ink { built.ink.has(p) })
      and shows(built, accent, target)
      and every p in built.ink {
        @ink.has(p) or any q in accent.drawing.ink { lands(accent, q, target, p) }
      }
  }

  // The accent's anchors move with its ink, and the letter's other anchors stay where they were.
  claim if result is some(built) and @anchors.get(accent.anchor) is some(target) {
    built.width == @width and every anchor: Anchor {
      if accent.drawing.anchors.get(anchor) is some(own) {
        built.anchors.get(anchor) is some(spot) and lands(accent, own, target, spot)
      } else if anchor == accent.anchor {
        not built.anchors.has(anchor)
      } else {
        built.anchors.get(anchor) == @anchors.get(anchor)
      }
    }
  }

  target = try @anchors.get(accent.anchor)
  var built = self
  for p in accent.drawing.ink { built.ink.add(accent.move(p, target)) }
  _ = built.anchors.swap_remove(accent.anchor)
  for anchor, p in accent.drawing.anchors { built.anchors[anchor] = accent.move(p, target) }
  built
}

// A position in a proof, where numbers have no limit.
pub spec data Spot { x: Int, y: Int }

// Where an anchor is when the first `count` accents have been put on the base, or none if there's
// no such anchor or it's been used.
pub spec fn anchor_after(base: Drawing, accents: [Accent], count: Int, anchor: Anchor) -> Spot? {
  require 0 <= count <= accents.size
  decreases count

  if count == 0 {
    drawn = try base.anchors.get(anchor)
    return Spot { x: drawn.x, y: drawn.y }
  }

  last = accents[count - 1]
  if last.drawing.anchors.get(anchor) is some(own) {
    pin = try anchor_after(base, accents, count - 1, last.anchor)
    return Spot { x: pin.x + own.x - last.pin.x, y: pin.y + own.y - last.pin.y }
  }

  if anchor == last.anchor { none } else { anchor_after(base, accents, count - 1, anchor) }
}

// Whether each accent finds its anchor, when its turn comes.
pub spec fn can_stack(base: Drawing, accents: [Accent]) -> Bool {
  every i, accent in accents { anchor_after(base, accents, i, accent.anchor) is not none }
}

// Whether a cell of accent number `i` ends up at `p`.
pub spec fn ends_up(base: Drawing, accents: [Accent], i: Int, cell: Point, p: Point) -> Bool {
  require 0 <= i < accents.size

  pin = accents[i].pin
  anchor_after(base, accents, i, accents[i].anchor)
    == Spot { x: p.x - cell.x + pin.x, y: p.y - cell.y + pin.y }
}

// Whether the letter is the base with the first `count` accents on it. It has every pixel of each,
// in its place, and no others, and it has the anchors that are left.
pub spec fn is_stack(letter: Drawing, base: Drawing, accents: [Accent], count: Int) -> Bool {
  require 0 <= count <= accents.size

  letter.width == base.width
    and (every p in base.ink { letter.ink.has(p) })
    and (every i in 0..count {
      every cell in accents[i].drawing.ink {
        any p in letter.ink { ends_up(base, accents, i, cell, p) }
      }
    })
    and (every p in letter.ink {
      base.ink.has(p) or any i in 0..count {
        any cell in accents[i].drawing.ink { ends_up(base, accents, i, cell, p) }
      }
    })
    and every anchor: Anchor {
      anchor_after(base, accents, count, anchor)
        == letter.anchors.get(anchor).map(p => Spot { x: p.x, y: p.y })
    }
}

// Whether accent number `i` has no pixel but where the base or an earlier accent has one.
pub spec fn is_unseen(base: Drawing, accents: [Accent], i: Int) -> Bool {
  opaque

  require 0 <= i < accents.size

  every p: Point {
    if any cell in accents[i].drawing.ink { ends_up(base, accents, i, cell, p) } {
      base.ink.has(p) or any j in 0..i {
        any cell in accents[j].drawing.ink { ends_up(base, accents, j, cell, p) }
      }
    }
  }
}
