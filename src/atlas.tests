import ./sheets { Sheets }

// A font of solid boxes, given as (width, height), whose codes run from U+4E00 up. Box number n is
// drawn in the sheet named n.
fn font_of(boxes: [(Int, Int)]) -> Font {
  var source = Sheets()
  source.read("settings", "ascent 1\ndescent 0\nletters space\n{".".repeat(2000)} <")
  for at, (width, height) in boxes {
    drawing = List.filled(height, "#".repeat(width)).join("\n")
    source.read("{at}", "letters U+{(0x4e00 + at).hex(4)}\n{drawing} <")
  }

  font.compile("boxes", source)
}

// Each box's (page, x, y).
fn Atlas.corners(self, boxes: [(Int, Int)]) -> List<(Int, Int, Int)> {
  boxes.map(((width, height)) => {
    spot = @spots[Picture { rows: List.filled(height, "#".repeat(width)), width }]
    (Int(spot.page), Int(spot.x), Int(spot.y))
  })
}

test "pictures go tallest first and then by code, and earlier gaps aren't filled" {
  boxes = [(2, 2), (3, 3), (6, 2), (2, 1), (1, 1), (2, 2)]
  packed = pack(font_of(boxes), 8)
  expect packed.corners(boxes) == [(0, 5, 1), (0, 1, 1), (0, 1, 5), (1, 1, 1), (1, 4, 1), (0, 5, 1)]
  expect (packed.page_count, packed.spots.size) == (2, 5)
}

test "a font with no ink has one empty page, however wide its space is" {
  packed = pack(font_of([]), none)
  expect (packed.size, packed.page_count, packed.spots.size) == (16, 1, 0)
}

test "the usual size is the smallest that needs only one page" {
  (length, size) = each((14, 16), (15, 32), (30, 32), (31, 64), (126, 128), (254, 256), (510, 512))
  expect pack(font_of([each((length, 1), (1, length))]), none).size == size
}

test "pages grow to 1024 pixels, and then there are more of them" {
  expect pack(font_of([(14, 7), (13, 6)]), none).size == 16
  expect pack(font_of([(14, 7), (13, 7)]), none).size == 32
  expect pack(font_of([(511, 1)]), none).size == 1024
  packed = pack(font_of([(1, 1022), (1022, 1)]), none)
  expect (packed.size, packed.page_count) == (1024, 2)
}

fn refusals(boxes: [(Int, Int)], size: PageSize?) -> List<Text> {
  _ = pack(font_of(boxes), size) catch e { return e.problems.map(each => each.text()) }
  []
}

test "each glyph that's too large is reported, even if it shares its picture" {
  expect refusals([(5, 1), (4, 4), (1, 5), (5, 1)], 6) == [
    "0:1: 一 doesn't fit on a page of 6 pixels",
    "2:1: 丂 doesn't fit on a page of 6 pixels",
    "3:1: 七 doesn't fit on a page of 6 pixels",
  ]
  expect refusals([(1023, 1)], none) == ["0:1: 一 doesn't fit on a page of 1024 pixels"]
  expect refusals([(1023, 1)], 1025).is_empty()
}

type Side = Int where 1 <= it <= 6
type SmallPage = Int where 8 <= it <= 20

// README.md's rules, in three passes: sort the boxes, break them into rows, and stack the rows.
fn slow_corners(boxes: [(Int, Int)], size: Int) -> List<(Int, Int, Int)> {
  var rows = List<List<(Int, Int)>>()
  for height in reverse 1..=6 {
    for at, box in boxes {
      if box.1 != height or boxes[..at].has(box) { continue }
      if rows.last() is some(row) and row.sum(each => each.0 + 1) + box.0 <= size - 2 {
        rows[rows.size - 1].push(box)
      } else {
        rows.push([box])
      }
    }
  }

  var corners = Map<(Int, Int), (Int, Int, Int)>(), page = 0, used = 0
  for row in rows {
    if used + row[0].1 > size - 2 {
      page += 1
      used = 0
    }

    for at, box in row {
      corners[box] = (page, 1 + row[..at].sum(each => each.0 + 1), 1 + used)
    }

    used += row[0].1 + 1
  }

  boxes.map(box => corners[box])
}

test "any boxes are packed as a slow model packs them" (
  sides: [(Side, Side)?; 24],
  size: SmallPage?,
) {
  boxes = sides.filter_map(each => each).map(((width, height)) => (Int(width), Int(height)))
  packed = pack(font_of(boxes), size.map(given => PageSize(given)))
  smallest = [16, 32, 64].first_where(usual => slow_corners(boxes, usual).all(each => each.0 == 0))
  expect packed.size == (size.map(given => Int(given)) else smallest)
  expected = slow_corners(boxes, packed.size)
  expect packed.corners(boxes) == expected
  expect packed.page_count == 1 + (expected.map(corner => corner.0).max() else 0)
}
