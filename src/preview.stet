// Draws sample sentences in the terminal.
import printf
import ./boxes
import ./drawing { Point }
import ./font { Font }
import ./glyph { Glyph, has_ink }
import ./labels
import ./problem { Problem }

// With `blocks`, a character holds two rows of pixels, which makes them about square.
pub type Style = dots | blocks

// Each sentence starts a line, and so does a line break in one. A tab is drawn as a space.
pub fn lines_of(sentences: [Text]) -> List<Text> {
  sentences.join("\n").replace("\t", " ").lines().map(line => "{line}")
}

// One for each character that's drawn as a box, in order of first use.
pub fn warnings(font_name: Str, source: Font, lines: [Text]) -> List<Problem> {
  var lacking = Set<Char>()
  for line in lines {
    for character in line.chars {
      if not source.glyphs.has(character) { lacking.add(character) }
    }
  }

  lacking.map(character => {
    Problem { place: font_name, message: "the font lacks {labels.show(character)}" }
  })
}

pub fn write<E>(source: Font, lines: [Text], max_width: Int, style: Style, add: fn([u8]) fails E) {
  box = boxes.for_ascent(source.ascent)
  for line in lines { add(draw_wrapped(source, box, line, max_width, style)) }
}

// Breaks the text at spaces to fit in `max_width`, and draws each part below its caption.
fn draw_wrapped(source: Font, box: Glyph, text: Str, max_width: Int, style: Style) -> Text {
  proved require box.fixed_advance is none

  characters = text.char_list()
  letters = characters.map(character => source.glyphs.get(character)?.value else box)
  starts = boxes.positions(source, characters, letters, box)

  var shown = ""
  for (from, to) in wrap(characters, letters, starts, max_width) {
    caption = characters[from..to].map(character => "{character}").join("")
    shown.add("{printf.replace_control_chars(caption)}\n")
    shown.add(draw_line(source, letters[from..to], starts[from..to], style))
    shown.add("\n")
  }

  shown
}

// Returns each line's range. The space at a break is in neither line, and a word that's too wide
// is left whole. A word is measured at its last letter, since an earlier digit may be wider than
// its advance.
fn wrap(characters: [Char], letters: [Glyph], starts: [Int], max_width: Int) -> List<(Int, Int)> {
  var lines = List<(Int, Int)>(), from = 0, last_break: Int? = none
  for at, character in characters {
    if character == ' ' {
      if at > from { last_break = at }
    } else if last_break is some(space)
        and (at + 1 == characters.size or characters[at + 1] == ' ')
        and starts[at] + letters[at].width - starts[from] > max_width {
      lines.push((from, space))
      from = space + 1
      last_break = none
    }
  }

  if from < characters.size { lines.push((from, characters.size)) }
  lines
}

// The ink of a line, whose first letter starts at x = 0.
fn line_ink(letters: [Glyph], starts: [Int]) -> List<Point> {
  claim every i, letter in letters {
    every p in letter.ink { has_ink(result, p.x + starts[i] - starts[0], p.y) }
  }

  var ink = List<Point>()
  for at, letter in letters {
    ink.append(letter.ink.map(p => Point { x: p.x + starts[at] - starts[0], y: p.y }))
  }

  ink
}

// The picture is as high as the line and ends with its last letter, but it grows if that's needed
// to show a letter whole.
fn draw_line(source: Font, letters: [Glyph], starts: [Int], style: Style) -> Text {
  var top: Int = source.ascent, bottom = -source.descent, width = 0
  for at, letter in letters {
    top = max(top, letter.top())
    bottom = min(bottom, letter.bottom)
    if at + 1 == letters.size or not letter.ink.is_empty() {
      width = max(width, starts[at] - starts[0] + letter.width)
    }
  }

  grid = glyph.paint(line_ink(letters, starts), width, top, top - bottom)
  match style {
    :dots => in_dots(grid, baseline: top - 1)
    :blocks => in_blocks(grid)
  }
}

fn in_dots(grid: [List<Bool>], baseline: Int) -> Text {
  var text = ""
  for at, row in grid {
    text.add(glyph.dots_and_hashes(row))
    text.add(if at == baseline { " <\n" } else { "\n" })
  }

  text
}

table half_blocks(upper: Bool, lower: Bool) -> Str {
  true  | true  => "█"
  true  | false => "▀"
  false | true  => "▄"
  false | false => " "
}

fn in_blocks(grid: [List<Bool>]) -> Text {
  var text = ""
  for pair in grid.chunks(2) {
    for x, upper in pair[0] { text.add(half_blocks(upper, pair.size == 2 and pair[1][x])) }
    text.push('\n')
  }

  text
}
