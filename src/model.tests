// Random fonts, written as sheets, and a slow model of what they should compile to. It follows
// README.md, and calls none of the program's code.

type Column = Int where 0 <= it < 6
type Row = Int where 0 <= it < 6
type Small = Int where 0 <= it <= 3

table Side | mark: Str | inked_mark: Str {
  top      | "t"       | "T"
  bottom   | "b"       | "B"
  middle   | "m"       | "M"
}

// A drawing of six rows, whose baseline is the fourth. Its columns after `last_column` are cut off.
// A cell has one mark, so an anchor is left out if the pin or an earlier anchor has its cell.
data Sketch {
  last_column: Column,
  cells: [[Bool; 6]; 6],
  is_thin: Bool,
  anchors: [(Column, Row); 3],
}

data AccentSketch { sketch: Sketch, side: Side, pin: (Column, Row) }

type AccentName = first | second | third

// How far `digits` is above the widest digit's width.
type Spare = Int where -2 <= it <= 6

// Three letters are drawn. Then a fourth is made from one of those, and a fifth from any of the
// four.
pub data Design {
  ascent: Small,
  descent: Small,
  extra_gap: Small?,
  tuck: Small?,
  spare: Spare?,
  letters: [Sketch; 3],
  accents: [AccentSketch; 3],
  recipes: [(Small, [AccentName?; 4]); 2],  // A generated List would seldom be that long.
}

// Its cells are (x, y), with y counted up from the baseline.
pub data Shape { ink: List<(Int, Int)>, width: Int, anchors: Map<Side, (Int, Int)> }

fn Sketch.at(self, cell: (Column, Row)) -> (Int, Int) { (cell.0 % (@last_column + 1), 3 - cell.1) }

// A thin sketch has ink only where two cells agree, which leaves more room for kerning.
fn Sketch.shape(self, pin: (Int, Int)?) -> Shape {
  var shape = Shape { ink: [], width: @last_column + 1, anchors: Map() }
  for row, cells in @cells {
    for x in 0..shape.width {
      if cells[x] and (not @is_thin or @cells[x][row]) { shape.ink.push((x, 3 - row)) }
    }
  }

  for side in Side.all {
    spot = @at(@anchors[Int(side)])
    if pin != spot and not shape.anchors.values().has(spot) { shape.anchors[side] = spot }
  }

  shape
}

fn Shape.row(self, y: Int, pin: (Int, Int)?) -> Text {
  var text = ""
  for x in 0..@width {
    has_ink = @ink.has((x, y))
    if pin == (x, y) {
      text.add(if has_ink { "*" } else { "+" })
    } else if Side.all.first_where(side => @anchors.get(side) == (x, y)) is some(side) {
      text.add(if has_ink { side.inked_mark } else { side.mark })
    } else {
      text.add(if has_ink { "#" } else { "." })
    }
  }

  text
}

fn Shape.add(edit self, accent: Shape, pin: (Int, Int), side: Side) {
  target = @anchors[side]
  (right, up) = (target.0 - pin.0, target.1 - pin.1)
  for (x, y) in accent.ink { @ink.push_unique((x + right, y + up)) }
  _ = @anchors.swap_remove(side)
  for own, (x, y) in accent.anchors { @anchors[own] = (x + right, y + up) }
}

fn Shape.trimmed(self) -> Shape {
  columns = @ink.map(cell => cell.0)
  (some(left), some(right)) = (columns.min(), columns.max()) else return self
  Shape { ..self, ink: @ink.map(cell => (cell.0 - left, cell.1)).sorted(), width: right - left + 1 }
}

// `letters` has one for each of `names`. `warnings` is what should be printed in some order, if the
// sheet's name is "s".
pub data Model {
  sheet: Text,
  ascent: Int,
  descent: Int,
  gap: Int,
  tuck: Int?,
  digits: Int? = none,
  letters: List<Shape> = [],
  warnings: List<Text> = [],
}

// The first and the last have the codes on either side of the digits'.
pub const names: List<Text> = ["/", "0", "5", "9", ":"]
pub const codes: List<Int> = [47, 48, 53, 57, 58]

pub fn is_digit(at: Int) -> Bool { 1 <= at <= 3 }

pub fn Model.new(design: Design) -> Model {
  var letters = design.letters.map(sketch => sketch.shape(none))
  var requests = List<Text>(), flaws = List<Text>()
  for at, (choice, wanted) in design.recipes {
    base = choice % letters.size
    var letter = copy letters[base], request = "compose {names[3 + at]} = {names[base]}"
    for name in wanted.filter_map(each => each) {
      accent = design.accents[Int(name)]
      if not letter.anchors.has(accent.side) { continue }
      pin = accent.sketch.at(accent.pin)
      shape = accent.sketch.shape(pin)
      earlier = letter.ink
      letter.add(shape, pin, accent.side)
      request.add(" + {name.name}")
      subject = "s:{2 - at}: in {names[3 + at]}, the accent {name.name}"
      if letter.ink.size < earlier.size + shape.ink.size and accent.side != :middle {
        flaws.push("{subject} overlaps other ink")
      } else if letter.ink.all(cell => earlier.has(cell)) {
        flaws.push("{subject} adds no ink")
      }
    }

    letters.push(letter)
    requests.insert(0, request)  // So the fifth is asked for before the fourth, its possible base.
  }

  var model = Model {
    sheet: requests.join("\n") + "\n" + design.drawings() + design.settings(),
    ascent: 1 + 2 * design.ascent,
    descent: design.descent,
    gap: 1 + (design.extra_gap else 0),
    tuck: design.tuck.map(most => Int(most)),
    letters: letters.map(letter => letter.trimmed()),
  }

  if design.spare is some(spare) {
    advance = max(1, (model.letters[1..4].map(digit => digit.width).max() else 0) + spare)
    model.digits = advance
    model.sheet.add("digits {advance}\n")
  }

  model.warnings = model.tall_letters() + flaws
  model
}

fn Design.drawings(self) -> Text {
  var text = "letters {names[..3].join(" ")}\n"
  for y in reverse -2..4 {
    text.add(@letters.map(sketch => sketch.shape(none).row(y, none)).join(" "))
    text.add(if y == 0 { " <\n" } else { "\n" })
  }

  for name in AccentName.all {
    accent = @accents[Int(name)]
    pin = accent.sketch.at(accent.pin)
    text.add("accents {accent.side.name} {name.name}\n")
    for y in reverse -2..4 { text.add(accent.sketch.shape(pin).row(y, pin) + "\n") }
  }

  text
}

fn Design.settings(self) -> Text {
  var text = "ascent {1 + 2 * @ascent}\ndescent {@descent}\n"
  if @extra_gap is some(extra) { text.add("gap {1 + extra}\n") }
  if @tuck is some(most) { text.add("tuck {most}\n") }
  text
}

fn Model.tall_letters(self) -> List<Text> {
  var warnings = List<Text>()
  for at, letter in @letters {
    above = letter.ink.map(cell => cell.1 + 1 - @ascent).max() else 0
    below = letter.ink.map(cell => -cell.1 - @descent).max() else 0
    var sides = List<Text>()
    if above > 0 { sides.push("{above.with_noun("row", "rows")} above") }
    if below > 0 { sides.push("{below.with_noun("row", "rows")} below") }
    if sides.is_empty() { continue }
    line = [3, 3, 3, 2, 1][at]
    warnings.push("s:{line}: {names[at]} exceeds the line height: {sides.join(" and ")}")
  }

  warnings
}

pub fn Model.advance(self, at: Int) -> Int {
  if is_digit(at) and @digits is some(advance) { advance } else { @letters[at].width + @gap }
}

// Whether a digit's ink would be beside, on or past that of a letter that follows it.
pub fn Model.is_refused(self) -> Bool {
  advance = @digits else return false
  @letters[1..4].flat_map(digit => digit.ink).any(p => {
    @letters.any(next => next.ink.any(q => (p.1 - q.1).abs() <= 1 and p.0 + 1 >= advance + q.0))
  })
}

// Slides the right letter in a column at a time, and compares every pair of pixels.
pub fn Model.kerning(self, first: Int, second: Int) -> Int {
  if @digits is not none and (is_digit(first) or is_digit(second)) { return 0 }
  left = @letters[first]
  right = @letters[second]
  if left.ink.is_empty() or right.ink.is_empty() { return 0 }
  var moved = 0
  loop {
    next = moved + 1
    start = left.width + @gap - next
    is_crowded = left.ink.any(p => right.ink.any(q => {
      (p.1 - q.1).abs() <= 1 and start + q.0 - p.0 - 1 < @gap
    }))

    is_past_half = 2 * next > left.width + @gap or 2 * next > right.width + @gap
    if is_crowded or is_past_half or (@tuck is some(most) and next > most) { return -moved }
    moved = next
  }
}
