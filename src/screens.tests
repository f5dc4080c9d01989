// The pixels that a player sees in a game that draws from the font description, and that an artist
// sees in a preview. It follows README.md, and calls none of the program's code.
import json
import server/scenarios { CommandResult }

// Each is (x, y), with y counted up from the baseline. They're sorted, so that two lists compare.
pub type Ink = List<(Int, Int)>

pub fn touches(ink: Ink, other: Ink) -> Bool {
  ink.any(p => other.any(q => (p.0 - q.0).abs() <= 1 and (p.1 - q.1).abs() <= 1))
}

// The cells that have a hash, in rows whose top edge is `top` pixels above the baseline.
fn hashes(rows: [Text], top: Int) -> Ink {
  var found: Ink = []
  for row, cells in rows {
    for x, cell in cells.bytes {
      if cell == '#' { found.push((x, top - 1 - row)) }
    }
  }

  found.sorted()
}

// The pixels in a preview of one line.
pub fn previewed(shown: CommandResult) -> Ink {
  picture = shown.stdout.lines()[1..].map(row => "{row}")
  baseline = picture.find_where(row => row.ends_with("<")) else panic("no baseline")
  hashes(picture, baseline + 1)
}

// The description's fields are named again here, so that renaming one in the program shows.
pub data GameGlyph {
  char: Text,
  code: Int,
  advance: Int,
  top: Int,
  rows: List<Text>,
  kerning: Map<Text, Int>,
}

pub data GameFont { line_height: Int, ascent: Int, descent: Int, glyphs: List<GameGlyph> }
GameFont is json.Json

pub fn load(description: Str) -> GameFont { json.decode_strict<GameFont>(description) }

pub fn GameGlyph.ink(self) -> Ink { hashes(@rows, @top) }

// The pixels of a line. The test fails if any two of its letters touch.
pub fn GameFont.draw_apart(self, text: Str) -> Ink {
  var screen: Ink = [], pen = 0, kerning = Map<Text, Int>()
  for character in text.chars {
    entry = @glyphs.first_where(each => each.char == "{character}") else panic("no {character}")
    pen += kerning.get(entry.char) else 0
    ink = entry.ink().map(((x, y)) => (pen + x, y))
    expect not touches(ink, screen)
    screen.extend(ink)
    pen += entry.advance
    kerning = entry.kerning
  }

  screen.sorted()
}
