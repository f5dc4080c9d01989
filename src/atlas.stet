// Packs the pictures of a font's glyphs onto square pages.
import ./font { Font }
import ./glyph { Glyph }
import ./labels
import ./problem { Problem, Rejected }

pub type PageSize = Int where 4 <= it <= 4096, "has to be from 4 to 4096"

const usual_sizes: List<PageSize> = [16, 32, 64, 128, 256, 512, 1024]

// A glyph's box in dots and hashes, whatever its height above the baseline.
pub data Picture { rows: List<Text>, width: Size }

pub fn Picture.of(letter: Glyph) -> Picture { Picture { rows: letter.rows(), width: letter.width } }

pub fn Picture.height(self) -> Size { @rows.size }

// Where a picture's top left corner is. On a page, y grows downward.
pub data Spot { page: Size, x: Size, y: Size }

pub type Atlas {
  pub readonly size: PageSize,
  pub readonly page_count: Size,
  pub readonly spots: Map<Picture, Spot>,
}

// If no size is given, it's the smallest of the usual ones that needs only one page, or else the
// largest.
pub fn pack(source: Font, size: PageSize?) -> Atlas {
  largest = size else usual_sizes[usual_sizes.size - 1]
  refuse_large_glyphs(source, largest)
  pictures = tallest_first(source)
  if size is none {
    for usual in usual_sizes {
      if not pictures.all(picture => fits(picture.width, picture.height(), usual)) { continue }
      packed = lay_out(pictures, usual)
      if packed.page_count == 1 { return packed }
    }
  }

  lay_out(pictures, largest)
}

// Whether a box fits on an empty page, whose outermost pixels stay blank.
fn fits(width: Size, height: Size, size: PageSize) -> Bool { max(width, height) <= size - 2 }

fn refuse_large_glyphs(source: Font, size: PageSize) {
  var problems = List<Problem>()
  for character, letter in source.glyphs {
    if letter.value.ink.is_empty() or fits(letter.value.width, letter.value.height(), size) {
      continue
    }

    message = "{labels.show(character)} doesn't fit on a page of {size} pixels"
    problems.push(Problem { place: letter.place, message })
  }

  if not problems.is_empty() { fail Rejected { problems } }
}

// Each picture that has ink, once. The glyphs are in order of code and the sort is stable, so
// pictures of one height go by their lowest code.
fn tallest_first(source: Font) -> List<Picture> {
  var pictures = Set<Picture>()
  for _, letter in source.glyphs {
    if not letter.value.ink.is_empty() { pictures.add(Picture.of(letter.value)) }
  }

  pictures.keys().sorted_by(picture => -picture.height())
}

// Fills rows from left to right, and never goes back to a gap.
fn lay_out(pictures: [Picture], size: PageSize) -> Atlas {
  var spots = Map<Picture, Spot>(), page = 0, x = 1, y = 1, next_row = 1
  for picture in pictures {
    if x + picture.width >= size {
      x = 1
      y = next_row
    }

    if y + picture.height() >= size {
      page += 1
      x = 1
      y = 1
      next_row = 1
    }

    spots[picture] = Spot { page, x, y }
    x += picture.width + 1
    next_row = max(next_row, y + picture.height() + 1)
  }

  Atlas { size, page_count: page + 1, spots }
}

// A page's rows from the top down, with true for ink.
pub fn Atlas.pixels(self, page: Int) -> List<List<Bool>> {
  var grid = List.filled(@size, List.filled(@size, false))
  for picture, spot in @spots {
    if spot.page != page { continue }
    for row, cells in picture.rows {
      for column, cell in cells.bytes {
        if cell == '#' { grid[spot.y + row][spot.x + column] = true }
      }
    }
  }

  grid
}
