// Cuts a strip of drawings, which stand side by side with spaces between them, into single ones.
import ./drawing { Accent, Anchor, Drawing, Point }
import ./labels
import ./problem { Problem }

// A line of a sheet, split at its spaces.
pub data Line { place: Text, words: List<Text> }

pub fn Line.problem(self, message: Str) -> Problem { Problem { place: @place, message } }

const baseline_mark = "<"

fn Line.is_baseline(self) -> Bool { @words.last() == baseline_mark }

// One word for each drawing.
fn Line.cells(self) -> [Text] {
  if @is_baseline() { @words[..@words.size - 1] } else { @words }
}

// Returns a drawing for each name, in order.
pub fn cut_letters(heading: Line, names: [Text], rows: [Line]) -> List<Drawing> {
  check_shape(heading, names, rows)
  baseline = rows.find_where(row => row.is_baseline())
    else fail heading.problem("no baseline: put {baseline_mark} after the row that stands on it")
  if rows[baseline + 1..].first_where(row => row.is_baseline()) is some(second) {
    fail second.problem("this strip already has a baseline")
  }

  List.filled_by(names.size, column => {
    piece = cut(names[column], rows, column, baseline)
    if piece.pin is not none {
      fail heading.problem("{names[column]} has a pin, but isn't an accent")
    }

    piece.drawing
  })
}

// Returns an accent for each name, in order. Its pin sets its height, so it needs no baseline.
pub fn cut_accents(heading: Line, anchor: Anchor, names: [Text], rows: [Line]) -> List<Accent> {
  check_shape(heading, names, rows)
  List.filled_by(names.size, column => {
    piece = cut(names[column], rows, column, 0)
    pin = piece.pin else fail heading.problem("{names[column]} has no pin: mark one with + or *")
    Accent { drawing: piece.drawing, pin, anchor }
  })
}

// Checks that there's a rectangle for each name. Otherwise a slip would move ink between letters.
fn check_shape(heading: Line, names: [Text], rows: [Line]) {
  if names.is_empty() { fail heading.problem("expected a name for each drawing") }
  if rows.is_empty() {
    fail heading.problem("expected rows of dots and hashes on the next lines")
  }

  for row in rows {
    if row.cells().size != names.size {
      expected = names.size.with_noun("drawing", "drawings")
      fail row.problem("expected {expected} in this row, but found {row.cells().size}")
    }

    for column, name in names {
      width = row.words[column].char_count()
      first_width = rows[0].words[column].char_count()
      if width != first_width {
        fail row.problem("{name} is {width} wide in this row, but {first_width} in its first")
      }
    }
  }
}

type Mark = anchor(Anchor) | pin
data Cell { has_ink: Bool, mark: Mark? = none }

fn Cell.parse(symbol: Char) -> Cell? {
  match symbol {
    '.' | '#' => Cell { has_ink: symbol == '#' }
    '+' | '*' => Cell { has_ink: symbol == '*', mark: :pin }
    else => {
      anchor = try Anchor.all.first_where(each => each.mark == symbol.lower_ascii())
      Cell { has_ink: symbol != anchor.mark, mark: :anchor(anchor) }
    }
  }
}

data Piece { drawing: Drawing, pin: Point? = none }

fn cut(name: Str, rows: [Line], column: Size, baseline: Size) -> Piece {
  var piece = Piece { drawing: Drawing { ink: Set(), width: rows[0].words[column].char_count() } }
  for at, row in rows {
    for x, symbol in row.words[column].char_list() {
      cell = Cell.parse(symbol)
        else fail row.problem("{labels.show(symbol)} isn't a dot, a hash, an anchor or a pin")
      point = Point { x, y: baseline - at }
      if cell.has_ink { piece.drawing.ink.add(point) }
      mark = cell.mark else continue
      match mark {
        :pin => {
          if piece.pin is not none { fail row.problem("{name} has two pins") }
          piece.pin = point
        }
        :anchor(anchor) => {
          if piece.drawing.anchors.has(anchor) {
            fail row.problem("{name} has two {anchor.name} anchors")
          }

          piece.drawing.anchors[anchor] = point
        }
      }
    }
  }

  piece
}
