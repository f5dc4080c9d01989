// The .fnt file, in BMFont's text form, which tells a game engine how to draw from an atlas.
import ./atlas { Atlas, Picture }
import ./font { Font }
import ./glyph { Glyph, has_ink }
import ./spacing { advance_of, is_closest }

// It's safe in a file's name, and between the .fnt's quotes.
pub type Name = Text where is_name(it), "has to be ASCII letters, digits, hyphens and underscores"

fn is_name(text: Str) -> Bool {
  not text.is_empty() and text.bytes.all(b => b is 'a'..='z' | 'A'..='Z' | '0'..='9' | '-' | '_')
}

pub fn fnt_file(name: Name) -> Text { "{name}.fnt" }
pub fn page_file(name: Name, page: Int) -> Text { "{name}_{page}.png" }

// The numbers in a glyph's `char` line. `yoffset` is how far its top row is below the line's top.
data CharLine {
  id: Int,
  x: Int = 0,
  y: Int = 0,
  width: Int = 0,
  height: Int = 0,
  yoffset: Int = 0,
  xadvance: Int,
  page: Int = 0,
}

// Whether an engine that copies the line's box from the page gets the letter's pixels and no
// others, at their height above the baseline.
spec fn draws(line: CharLine, page: [List<Bool>], base: Int, letter: Glyph) -> Bool {
  top = base - line.yoffset
  (every p in letter.ink { 0 <= p.x < line.width and top - line.height <= p.y < top })
    and every row in 0..line.height {
      every column in 0..line.width {
        0 <= line.y + row < page.size
          and 0 <= line.x + column < page[line.y + row].size
          and page[line.y + row][line.x + column] == has_ink(letter.ink, column, top - 1 - row)
      }
    }
}

fn char_line(source: Font, packed: Atlas, character: Char, letter: Glyph) -> CharLine {
  claim result.id == Int(character) and result.xadvance == advance_of(source.spacing, letter)
  claim 0 <= result.page < packed.page_count
  claim draws(result, packed.pixels(result.page), source.ascent, letter)

  blank = CharLine { id: Int(character), xadvance: source.spacing.advance(letter) }
  if letter.ink.is_empty() { return blank }
  spot = packed.spots[Picture.of(letter)]
  CharLine {
    ..blank,
    x: spot.x,
    y: spot.y,
    width: letter.width,
    height: letter.height(),
    yoffset: source.ascent - letter.top(),
    page: spot.page,
  }
}

fn CharLine.text(self) -> Text {
  "char id={@id} x={@x} y={@y} width={@width} height={@height} xoffset=0 yoffset={@yoffset} "
    + "xadvance={@xadvance} page={@page} chnl=15\n"
}

data Pair { second: Char, amount: Int }

// The characters that are closed up when they follow this letter, in order of code.
fn pairs_after(source: Font, letter: Glyph) -> List<Pair> {
  claim every pair in result {
    source.glyphs.get(pair.second) is some(following)
      and pair.amount < 0
      and is_closest(source.spacing, letter, following.value, pair.amount)
  }

  // A pair is left out only if it can't be closed up.
  claim every second, following in source.glyphs {
    (any pair in result { pair.second == second })
      or is_closest(source.spacing, letter, following.value, 0)
  }

  var pairs = List<Pair>()
  for second, following in source.glyphs {
    amount = source.spacing.kerning(letter, following.value)
    if amount != 0 { pairs.push(Pair { second, amount }) }
  }

  pairs
}

pub fn write<E>(source: Font, packed: Atlas, name: Name, add: fn([u8]) fails E) {
  line_height = source.ascent + source.descent
  add(
    "info face=\"{name}\" size={line_height} bold=0 italic=0 charset=\"\" unicode=1 stretchH=100 "
      + "smooth=0 aa=1 padding=0,0,0,0 spacing=1,1\n"
  )
  add(
    "common lineHeight={line_height} base={source.ascent} scaleW={packed.size} "
      + "scaleH={packed.size} pages={packed.page_count} packed=0\n"
  )
  for page in 0..packed.page_count { add("page id={page} file=\"{page_file(name, page)}\"\n") }

  add("chars count={source.glyphs.size}\n")
  for character, letter in source.glyphs {
    add(char_line(source, packed, character, letter.value).text())
  }

  // The pairs are measured twice, since a large font has too many to keep in memory.
  var count = 0
  for _, letter in source.glyphs { count += pairs_after(source, letter.value).size }
  add("kernings count={count}\n")
  for first, letter in source.glyphs {
    for pair in pairs_after(source, letter.value) {
      add("kerning first={Int(first)} second={Int(pair.second)} amount={pair.amount}\n")
    }
  }
}
