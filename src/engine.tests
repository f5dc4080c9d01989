// A game engine, which loads a BMFont and draws from it. It calls none of the program's code.
import ./viewer

// The numbers on a line of the .fnt, by name.
type Fields = Map<Text, Int>

pub data Engine {
  common: Fields = Map(),
  pages: List<List<List<Bool>>> = [],
  chars: Map<Int, Fields> = Map(),
  kernings: Map<(Int, Int), Int> = Map(),
}

pub fn load(fnt: Str, open: fn(Str) -> List<u8>) -> Engine {
  var engine = Engine {}, counts = Map<Text, Int>()
  for line in fnt.lines() {
    fields: Fields = Map.of_pairs(line.words().filter_map(word => {
      (name, value) = word.cut('=')
      ("{name}", try value?.to_int())
    }))

    tag = line.cut(' ').0
    match tag {
      "common" => engine.common = fields
      "page" => engine.pages.insert(fields["id"], viewer.view(open(line.split('"').list()[1])))
      "char" => engine.chars[fields["id"]] = fields
      "kerning" => engine.kernings[(fields["first"], fields["second"])] = fields["amount"]
      "chars" | "kernings" => counts[tag] = fields["count"]
      else => expect tag == "info"
    }
  }

  expect (counts["chars"], counts["kernings"]) == (engine.chars.size, engine.kernings.size)
  expect engine.chars.keys().is_sorted() and engine.kernings.keys().is_sorted()
  expect engine.pages.size == engine.common["pages"]
  for page in engine.pages {
    expect (page[0].size, page.size) == (engine.common["scaleW"], engine.common["scaleH"])
  }

  engine
}

// The pixels of a line, as (x, y) with y counted up from the baseline.
pub fn Engine.draw(self, text: Str) -> List<(Int, Int)> {
  var screen = List<(Int, Int)>(), pen = 0, previous = -1
  for character in text.chars {
    glyph = @chars[Int(character)]
    pen += @kernings.get((previous, Int(character))) else 0
    for row in 0..glyph["height"] {
      for column in 0..glyph["width"] {
        if not @pages[glyph["page"]][glyph["y"] + row][glyph["x"] + column] { continue }
        screen.push((pen + glyph["xoffset"] + column, @common["base"] - 1 - glyph["yoffset"] - row))
      }
    }

    pen += glyph["xadvance"]
    previous = Int(character)
  }

  screen.sorted()
}

// Whether each picture has a blank border on its page, and there's no ink outside the pictures.
pub fn Engine.is_tidy(self) -> Bool {
  var rest = @pages
  for _, glyph in @chars {
    if glyph["height"] == 0 { continue }
    (left, right) = (glyph["x"] - 1, glyph["x"] + glyph["width"])
    (top, bottom) = (glyph["y"] - 1, glyph["y"] + glyph["height"])
    for y in top..=bottom {
      for x in left..=right {
        is_ink = @pages[glyph["page"]].get(y)?.get(x) else return false
        if is_ink and (x == left or x == right or y == top or y == bottom) { return false }
        rest[glyph["page"]][y][x] = false
      }
    }
  }

  rest.all(page => page.all(row => not row.has(true)))
}
