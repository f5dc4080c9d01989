import ./glyph { Glyph }
import ./shapes { Dot, drawn, scattered }

fn with_top(take letter: Drawing, x: Int, y: Int) -> Drawing {
  letter.anchors[:top] = Point { x, y }
  letter
}

fn above(picture: Drawing, pin_x: Int) -> Accent {
  Accent { drawing: picture, pin: Point { x: pin_x, y: -1 }, anchor: :top }
}

test "an accent that's wider than its letter widens it" {
  built = with_top(drawn("# #"), 0, 2).with_accent(above(drawn("#.#"), 1)) else panic("no anchor")
  expect Glyph(built).rows() == ["#.#", "...", ".#.", ".#."]
}

test "a second accent goes on the first one's anchor, and needs one" {
  letter = with_top(drawn("###"), 1, 1)
  dot = above(drawn("#"), 0)
  expect (letter.with_accent(dot) else panic("no anchor")).with_accent(dot) is none

  bar = above(with_top(drawn("##"), 1, 1), 0)
  barred = letter.with_accent(bar) else panic("no anchor")
  stacked = barred.with_accent(dot) else panic("no anchor")
  expect Glyph(stacked).rows() == ["..#", "...", ".##", "...", "###"]
}

test "the ink is that of both parts" (base: List<Dot>, mark: List<Dot>, anchor: Dot, pin: Dot) {
  accent = Accent { drawing: scattered(mark), pin: Point { x: pin.x, y: pin.y }, anchor: :top }
  var expected = scattered(base).ink
  for dot in mark {
    expected.add(Point { x: anchor.x + dot.x - pin.x, y: anchor.y + dot.y - pin.y })
  }

  expect with_top(scattered(base), anchor.x, anchor.y).with_accent(accent)?.ink == expected
}
