import ./shapes { Dot, drawn, scattered }

test "blank edges are trimmed, and the letter keeps its height above the baseline" {
  glyph = Glyph(drawn("..... .#... ..... .###. .....", bottom: -2))
  expect glyph.rows() == ["#..", "...", "###"]
  expect (glyph.width, glyph.bottom, glyph.top()) == (3, -1, 2)
}

test "a letter with no ink keeps its width" {
  glyph = Glyph(drawn("... ..."))
  expect (glyph.width, glyph.height()) == (3, 0)
  expect glyph.rows().is_empty()
}

test "the rows show every pixel, in the smallest box" (dots: List<Dot>) {
  left = dots.map(dot => Int(dot.x)).min() else return
  glyph = Glyph(scattered(dots))
  rows = glyph.rows()
  for dot in dots { expect rows[glyph.top() - 1 - dot.y][dot.x - left] == '#' }
  expect rows.sum(row => row.count("#")) == scattered(dots).ink.size
  expect rows[0].contains("#") and rows[rows.size - 1].contains("#")
  expect rows.any(row => row.ends_with("#"))
}
