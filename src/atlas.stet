// Packs the pictures of a font's glyphs onto square pages.
import ./font { Font }
import ./glyph { Glyph }
import ./labels
import ./problem { Problem, Rejected }

pub type PageSize = Int where 4 <= it <= 4096, "has to be from 4 to 4096"

const usual_sizes: List<PageSize> = [16, 32, 64, 128, 256, 512, 1024]

// A glyph's box in dots and hashes, whatever its height above the baseline.
pub type Picture { pub readonly rows: List<Text>, pub readonly width: Size }
  claim every cells in @rows { cells.size == @width }

pub fn Picture.of(letter: Glyph) -> Picture { Picture { rows: letter.rows(), width: letter.width } }

pub fn Picture.height(self) -> Size { @rows.size }

// Where a picture's top left corner is. On a page, y grows downward.
pub data Spot { page: Size, x: Size, y: Size }

pub type Atlas {
  pub readonly size: PageSize,
  pub readonly page_count: Size,
  pub readonly spots: Map<Picture, Spot>,
}
  claim @page_count >= 1
  // Each picture is on one of the pages, and doesn't touch its edge.
  claim every picture, spot in @spots {
    spot.page < @page_count
      and 1 <= spot.x
      and spot.x + picture.width <= @size - 1
      and 1 <= spot.y
      and spot.y + picture.rows.size <= @size - 1
  }
  // No two pictures touch, even diagonally.
  claim every picture, spot in @spots {
    every other, elsewhere in @spots {
      picture == other or is_before(picture, spot, elsewhere) or is_before(other, elsewhere, spot)
    }
  }

// Whether `later` is on a later page, or there's a blank row or column between the picture and it.
spec fn is_before(picture: Picture, spot: Spot, later: Spot) -> Bool {
  spot.page < later.page
    or (spot.page == later.page
      and (spot.y + picture.rows.size < later.y or spot.x + picture.width < later.x))
}

// Whether the picture has a hash at (x, y) of its page.
pub spec fn inks(picture: Picture, spot: Spot, x: Int, y: Int) -> Bool {
  0 <= y - spot.y < picture.rows.size
    and 0 <= x - spot.x < picture.width
    and picture.rows[y - spot.y][x - spot.x] == '#'
}

// If no size is given, it's the smallest of the usual ones that needs only one page, or else the
// largest.
pub fn pack(source: Font, size: PageSize?) -> Atlas {
  claim fails == any _, letter in source.glyphs { is_too_large(letter.value, size else 1024) }
  claim if succeeds and size is some(given) { result.size == given }

  // No glyph is left out.
  claim if succeeds {
    every _, letter in source.glyphs {
      if Picture.of(letter.value) returns picture {
        letter.value.ink.is_empty() or result.spots.has(picture)
      }
    }
  }

  largest = size else usual_sizes[usual_sizes.size - 1]
  refuse_large_glyphs(source, largest)
  pictures = tallest_first(source)
  if size is none {
    for usual in usual_sizes {
      if not pictures.all(picture => fits(picture.width, picture.height(), usual)) { continue }
      packed = lay_out(pictures, usual)
      if packed.page_count == 1 { return packed }
    }
  }

  lay_out(pictures, largest)
}

// Whether a box fits on an empty page, whose outermost pixels stay blank.
fn fits(width: Size, height: Size, size: PageSize) -> Bool { max(width, height) <= size - 2 }

spec fn is_too_large(letter: Glyph, size: Int) -> Bool {
  not letter.ink.is_empty() and (letter.width + 2 > size or letter.outline.size + 2 > size)
}

fn refuse_large_glyphs(source: Font, size: PageSize) {
  claim fails == any _, letter in source.glyphs { is_too_large(letter.value, size) }

  var problems = List<Problem>()
  for character, letter in source.glyphs {
    if letter.value.ink.is_empty() or fits(letter.value.width, letter.value.height(), size) {
      continue
    }

    message = "{labels.show(character)} doesn't fit on a page of {size} pixels"
    problems.push(Problem { place: letter.place, message })
  }

  if not problems.is_empty() { fail Rejected { problems } }
}

// Each picture that has ink, once. The glyphs are in order of code and the sort is stable, so
// pictures of one height go by their lowest code.
fn tallest_first(source: Font) -> List<Picture> {
  claim every _, letter in source.glyphs {
    if Picture.of(letter.value) returns picture {
      letter.value.ink.is_empty() or result.has(picture)
    }
  }

  var pictures = Set<Picture>()
  for _, letter in source.glyphs {
    invariant every character, done in source.glyphs {
      if Picture.of(done.value) returns picture {
        _rest.has(character) or done.value.ink.is_empty() or pictures.has(picture)
      }
    }

    if not letter.value.ink.is_empty() { pictures.add(Picture.of(letter.value)) }
  }

  pictures.keys().sorted_by(picture => -picture.height())
}

// Fills rows from left to right, and never goes back to a gap.
fn lay_out(pictures: [Picture], size: PageSize) -> Atlas {
  require every picture in pictures { fits(picture.width, picture.height(), size) }
  claim result.size == size and every picture in pictures { result.spots.has(picture) }

  var spots = Map<Picture, Spot>(), page = 0, x = 1, y = 1, next_row = 1
  for picture in pictures {
    invariant 1 <= x and 1 <= y <= next_row

    // Each picture so far is on an earlier page, in an earlier row, or to the left in this one.
    invariant every placed, spot in spots {
      spot.page < page
        or (spot.page == page
          and spot.y + placed.rows.size < next_row
          and (spot.y + placed.rows.size < y or spot.x + placed.width < x))
    }

    if x + picture.width >= size {
      x = 1
      y = next_row
    }

    if y + picture.height() >= size {
      page += 1
      x = 1
      y = 1
      next_row = 1
    }

    spots[picture] = Spot { page, x, y }
    x += picture.width + 1
    next_row = max(next_row, y + picture.height() + 1)
  }

  Atlas { size, page_count: page + 1, spots }
}

// A page's rows from the top down, with true for ink.
pub fn Atlas.pixels(self, page: Int) -> List<List<Bool>> {
  claim result.size == @size and every row in result { row.size == @size }
  claim every y in 0..@size {
    every x in 0..@size {
      result[y][x]
        == any picture, spot in @spots { spot.page == page and inks(picture, spot, x, y) }
    }
  }

  var grid = List.filled(@size, List.filled(@size, false))
  for picture, spot in @spots {
    invariant every y in 0..@size {
      every x in 0..@size {
        grid[y][x] == any done, at in @spots {
          not _rest.has(done) and at.page == page and inks(done, at, x, y)
        }
      }
    }

    if spot.page == page { stamp(edit grid, picture, spot) }
  }

  grid
}

// Whether `grid` is `before` with the picture's hashes added, up to this row and column of it.
spec fn is_stamped(
  grid: [List<Bool>],
  before: [List<Bool>],
  picture: Picture,
  spot: Spot,
  row: Int,
  column: Int,
) -> Bool {
  grid.size == before.size and every y, cells in before {
    grid[y].size == cells.size and every x, was_ink in cells {
      is_done = y < spot.y + row or (y == spot.y + row and x < spot.x + column)
      grid[y][x] == (was_ink or (is_done and inks(picture, spot, x, y)))
    }
  }
}

fn stamp(edit grid: List<List<Bool>>, picture: Picture, spot: Spot) {
  claim is_stamped(grid, old grid, picture, spot, picture.rows.size, 0)

  for row, cells in picture.rows {
    for column, cell in cells.bytes {
      invariant is_stamped(grid, old grid, picture, spot, row, column)

      if cell == '#' { grid[spot.y + row][spot.x + column] = true }
    }
  }
}
