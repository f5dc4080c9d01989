// Cuts a strip of drawings, which stand side by side with spaces between them, into single ones.
import ./drawing { Drawing, Point }
import ./labels
import ./problem { Problem }

// A line of a sheet, split at its spaces.
pub data Line { place: Text, words: List<Text> }

pub fn Line.problem(self, message: Str) -> Problem { Problem { place: @place, message } }

const baseline_mark = "<"

fn Line.is_baseline(self) -> Bool { @words.last() == baseline_mark }

// One word for each drawing.
fn Line.cells(self) -> [Text] {
  if @is_baseline() { @words[..@words.size - 1] } else { @words }
}

// Returns a drawing for each name, in order.
pub fn cut_letters(heading: Line, names: [Text], rows: [Line]) -> List<Drawing> {
  check_shape(heading, names, rows)
  baseline = rows.find_where(row => row.is_baseline())
    else fail heading.problem("no baseline: put {baseline_mark} after the row that stands on it")
  if rows[baseline + 1..].first_where(row => row.is_baseline()) is some(second) {
    fail second.problem("this strip already has a baseline")
  }

  List.filled_by(names.size, column => cut(rows, column, baseline))
}

// Checks that there's a rectangle for each name. Otherwise a slip would move ink between letters.
fn check_shape(heading: Line, names: [Text], rows: [Line]) {
  if names.is_empty() { fail heading.problem("expected a name for each drawing") }
  if rows.is_empty() {
    fail heading.problem("expected rows of dots and hashes on the next lines")
  }

  for row in rows {
    if row.cells().size != names.size {
      expected = names.size.with_noun("drawing", "drawings")
      fail row.problem("expected {expected} in this row, but found {row.cells().size}")
    }

    for column, name in names {
      width = row.words[column].char_count()
      first_width = rows[0].words[column].char_count()
      if width != first_width {
        fail row.problem("{name} is {width} wide in this row, but {first_width} in its first")
      }
    }
  }
}

fn cut(rows: [Line], column: Size, baseline: Size) -> Drawing {
  var drawing = Drawing { ink: Set(), width: rows[0].words[column].char_count() }
  for at, row in rows {
    for x, cell in row.words[column].char_list() {
      match cell {
        '#' => drawing.ink.add(Point { x, y: baseline - at })
        '.' => {}
        else => fail row.problem("{labels.show(cell)} isn't a dot or a hash")
      }
    }
  }

  drawing
}
