// These tests run the real main on a simulated machine.
import file_details
import server/scenarios { CommandResult, read_file, read_file_bytes, run_command, write_file }
import ./engine
import ./model { Design, Model }
import ./screens { previewed, touches }

pub const sheet = """
  ascent 4
  descent 1
  letters T   . space
          ### . .
          .#. . .
          .#. . .
          .#. # . <
  """

pub const described = """
  \{"line_height":5,"ascent":4,"descent":1,"glyphs":[
  \{"char":" ","code":32,"advance":2,"top":0,"rows":[],"kerning":\{}},
  \{"char":".","code":46,"advance":2,"top":1,"rows":["#"],"kerning":\{"T":-1}},
  \{"char":"T","code":84,"advance":4,"top":4,"rows":["###",".#.",".#.",".#."],"kerning":\{".":-1}}
  ]}

  """

pub fn with_tool(scene: fn()) {
  scenarios.run(main, autostart: false, files: [("font/a.sheet", sheet)], scene)
}

pub fn refused(message: Str) -> CommandResult {
  CommandResult { exit_code: 2, stderr: "{message}\n" }
}

// Makes each name in the folder a link to the next.
pub fn make_chain(folder: Str, names: [Text]) {
  for at in 1..names.size {
    path = system.any_path("{folder}/{names[at - 1]}")
    io.remove(path)
    file_details.make_symlink(system.any_path(names[at]), path)
  }
}

// A sheet that draws each of these letters as one pixel.
pub fn sheet_of(letters: Str) -> Text {
  "ascent 1\ndescent 0\nletters {letters}\n{"# ".repeat(letters.words().count())}<\n"
}

// A letter of three columns and six rows. It has a row above the line and a row below it.
type Block = [[Bool; 3]; 6]
type Letter = a | b | c | acute_a

fn block_sheet(blocks: [Block; 3]) -> Text {
  var text =
    "ascent 3\ndescent 1\ncompose á\naccents top acute\n.#\n+.\nletters a b c\nt.. ... ...\n"
  for row in 0..6 {
    for block in blocks {
      text.add(block[row].map(on => if on { "#" } else { "." }).join("") + " ")
    }

    text.add(if row == 3 { "<\n" } else { "\n" })
  }

  text
}

// This draws from the description as README.md tells a game to, and so checks what leaves the
// program.
test "a game gets every pixel, no letters that touch, and what the preview showed" (
  blocks: [Block; 3],
  word: [Letter; 5],
) with scenarios {
  with_tool(() => {
    write_file("random.sheet", block_sheet(blocks))
    built = run_command("build random.sheet")
    game = screens.load(built.stdout)
    entries = game.glyphs
    expect entries.map(entry => entry.char) == ["a", "b", "c", "á"]

    for at, entry in entries {
      block = blocks[at % 3]
      is_accented = at == 3
      pixels = block.sum(row => row.count(on => on)) + if is_accented { 1 } else { 0 }
      expect entry.ink().size == pixels
      is_too_tall = is_accented or block[0].has(true) or block[5].has(true)
      expect built.stderr.contains("{entry.char} exceeds") == is_too_tall
    }

    text = word.map(letter => entries[Int(letter)].char).join("")
    expect previewed(run_command("preview random.sheet {text}")) == game.draw_apart(text)
  })
}

type LetterIndex = Int where 0 <= it < 5

fn has_crowded_digits(result: CommandResult) -> Bool {
  result.exit_code == 2
    and result.stdout == ""
    and result.stderr.contains("digits has to be at least")
}

test "a font of any widths, settings and stacks of accents agrees with a slow model" (
  design: Design,
  word: [LetterIndex; 6],
) with scenarios {
  expected = Model(design)
  with_tool(() => {
    write_file("s", expected.sheet)
    built = run_command("build s -o font.json")
    if expected.is_refused() {
      expect has_crowded_digits(built) and read_file("font.json") is none
      return
    }

    expect built.stderr.lines().map(line => "{line}").sorted() == expected.warnings.sorted()
    expect built.exit_code == if expected.warnings.is_empty() { 0 } else { 1 }

    game = screens.load(read_file("font.json") else "")
    expect (game.ascent, game.descent) == (expected.ascent, expected.descent)
    expect game.line_height == expected.ascent + expected.descent
    expect game.glyphs.map(entry => entry.char) == model.names
    for at, letter in expected.letters {
      entry = game.glyphs[at]
      expect entry.code == model.codes[at] and entry.advance == expected.advance(at)
      expect entry.ink() == letter.ink
      var kerning = Map<Text, Int>()
      for next in 0..expected.letters.size {
        amount = expected.kerning(at, next)
        if amount != 0 { kerning[model.names[next]] = amount }
      }

      expect entry.kerning == kerning
    }

    text = word.map(index => model.names[index]).join("")
    shown = run_command("preview s {text}")
    expect (shown.stderr, shown.exit_code) == (built.stderr, built.exit_code)
    expect previewed(shown) == game.draw_apart(text)
  })
}

// The first line of every .fnt.
pub fn info(face: Str, size: Int) -> Text {
  "info face=\"{face}\" size={size} bold=0 italic=0 charset=\"\" unicode=1 stretchH=100 smooth=0 "
    + "aa=1 padding=0,0,0,0 spacing=1,1\n"
}

pub const wide_sheet = "ascent 3\ndescent 0\nletters i W\n# #...#\n# #.#.#\n# .#.#. <\n"

// Each entry of the folder, with its bytes if it leads to a file, and whether it's a link.
pub fn contents_of(folder: Str) -> Map<Text, (List<u8>?, Bool)> {
  Map.of(io.list(system.any_path(folder)), entry => {
    path = system.any_path("{folder}/{entry.name}")
    bytes: List<u8>? = if io.stat(path)?.kind == :file { io.read(path) } else { none }
    (entry.name, (bytes, io.stat_no_follow(path)?.kind == :link))
  })
}

// With `--size 5`, each of its letters has a page.
pub const two_page_sheet = "ascent 3\ndescent 0\nletters i L\n## #.\n## #.\n## ## <\n"

pub fn export_two_pages() -> CommandResult { run_command("export game/a.txt -o game --size 5") }

// The scene starts with a good export, so that a later one has something to harm.
pub fn with_export(scene: fn()) {
  with_tool(() => {
    write_file("game/a.txt", two_page_sheet)
    expect export_two_pages() == CommandResult {}
    scene()
  })
}

pub const exported_files: List<Text> = ["font.fnt", "font_0.png", "font_1.png"]

// How many pixels a page has beyond the least that its font needs.
type Slack = Int where 0 <= it <= 8

test "an engine draws any exported font as the preview and a slow model do" (
  design: Design,
  slack: Slack?,
  word: [LetterIndex; 6],
) with scenarios {
  expected = Model(design)
  sides = expected.letters.filter_map(letter => {
    rows = letter.ink.map(cell => cell.1)
    max(letter.width, (try rows.max()) - (try rows.min()) + 1)
  })

  least = max(4, 2 + (sides.max() else 0))
  size: Text = if slack is some(extra) { "--size {least + extra}" } else { "" }
  with_tool(() => {
    write_file("s", expected.sheet)
    expect run_command("export s --size {least - 1}").exit_code == 2
    exported = run_command("export s -o game {size}")
    if expected.is_refused() {
      expect has_crowded_digits(exported) and not io.exists("game")
      return
    }

    fnt = read_file("game/font.fnt") else ""
    expect run_command("export s {size}") == CommandResult { ..exported, stdout: fnt }

    game = engine.load(fnt, file => read_file_bytes("game/{file}") else [])
    expect game.is_tidy()
    expect game.common["lineHeight"] == expected.ascent + expected.descent
    for at, letter in expected.letters {
      expect game.draw(model.names[at]) == letter.ink
      expect game.chars[model.codes[at]]["xadvance"] == expected.advance(at)
      for next, code in model.codes {
        amount = expected.kerning(at, next)
        expect game.kernings.get((model.codes[at], code)) == if amount == 0 { none } else { amount }
      }
    }

    text = word.map(index => model.names[index]).join("")
    shown = run_command("preview s {text}")
    expect exported == CommandResult { ..shown, stdout: "" }
    expect game.draw(text) == previewed(shown)
  })
}

const counter_sheet = """
  ascent 4
  descent 0
  letters 0   1 7   . T
          ### # ### . ###
          #.# # ..# . .#.
          #.# # .#. . .#.
          ### # .#. # .#. <

  """

test "with digits, a preview gives each digit one advance and closes up none" with scenarios {
  picture = """
    7.10
    ###...#...###
    ..#...#...#.#
    .#....#...#.#
    .#..#.#...### <

    1.77
    #.....###.###
    #.......#...#
    #......#...#.
    #...#..#...#. <

    T.1
    ###..#
    .#...#
    .#...#
    .#.#.# <


    """

  with_tool(() => {
    write_file("f.sheet", counter_sheet + "digits 4")
    expect run_command("preview f.sheet 7.10 1.77 T.1") == CommandResult { stdout: picture }
  })
}

test "without digits, they're spaced like any other letter" with scenarios {
  picture = """
    7.10
    ###..#.###
    ..#..#.#.#
    .#...#.#.#
    .#.#.#.### <

    1.77
    #..###.###
    #....#...#
    #...#...#.
    #.#.#...#. <


    """

  with_tool(() => {
    write_file("f.sheet", counter_sheet)
    expect run_command("preview f.sheet 7.10 1.77") == CommandResult { stdout: picture }
  })
}

test "build and export follow digits, and other letters keep their pairs" with scenarios {
  built = """
    \{"line_height":4,"ascent":4,"descent":0,"glyphs":[
    \{"char":".","code":46,"advance":2,"top":1,"rows":["#"],"kerning":\{"T":-1}},
    \{"char":"0","code":48,"advance":5,"top":4,"rows":["###","#.#","#.#","###"],"kerning":\{}},
    \{"char":"1","code":49,"advance":5,"top":4,"rows":["#","#","#","#"],"kerning":\{}},
    \{"char":"7","code":55,"advance":5,"top":4,"rows":["###","..#",".#.",".#."],"kerning":\{}},
    \{"char":"T","code":84,"advance":4,"top":4,"rows":["###",".#.",".#.",".#."],"kerning":\{".":-1}}
    ]}

    """

  fnt = info("font", 4) + """
    common lineHeight=4 base=4 scaleW=16 scaleH=16 pages=1 packed=0
    page id=0 file="font_0.png"
    chars count=5
    char id=46 x=1 y=6 width=1 height=1 xoffset=0 yoffset=3 xadvance=2 page=0 chnl=15
    char id=48 x=1 y=1 width=3 height=4 xoffset=0 yoffset=0 xadvance=5 page=0 chnl=15
    char id=49 x=5 y=1 width=1 height=4 xoffset=0 yoffset=0 xadvance=5 page=0 chnl=15
    char id=55 x=7 y=1 width=3 height=4 xoffset=0 yoffset=0 xadvance=5 page=0 chnl=15
    char id=84 x=11 y=1 width=3 height=4 xoffset=0 yoffset=0 xadvance=4 page=0 chnl=15
    kernings count=2
    kerning first=46 second=84 amount=-1
    kerning first=84 second=46 amount=-1

    """

  with_tool(() => {
    write_file("f.sheet", counter_sheet + "digits 5")
    expect run_command("build f.sheet") == CommandResult { stdout: built }
    expect run_command("export f.sheet") == CommandResult { stdout: fnt }
  })
}

test "a composed or blank digit is a digit, and a copy or another script's isn't" with scenarios {
  letters = """
    ascent 3
    descent 0
    gap 2
    digits 6
    letters O   1 U+0661 9
            ### # #      ..
            #.# # #      ..
            ### # .      .. <
    compose 0 = O
    compose l = 1

    """

  fnt = info("font", 3) + """
    common lineHeight=3 base=3 scaleW=16 scaleH=16 pages=1 packed=0
    page id=0 file="font_0.png"
    chars count=6
    char id=48 x=1 y=1 width=3 height=3 xoffset=0 yoffset=0 xadvance=6 page=0 chnl=15
    char id=49 x=5 y=1 width=1 height=3 xoffset=0 yoffset=0 xadvance=6 page=0 chnl=15
    char id=57 x=0 y=0 width=0 height=0 xoffset=0 yoffset=0 xadvance=6 page=0 chnl=15
    char id=79 x=1 y=1 width=3 height=3 xoffset=0 yoffset=0 xadvance=5 page=0 chnl=15
    char id=108 x=5 y=1 width=1 height=3 xoffset=0 yoffset=0 xadvance=3 page=0 chnl=15
    char id=1633 x=7 y=1 width=1 height=2 xoffset=0 yoffset=0 xadvance=3 page=0 chnl=15
    kernings count=0

    """

  with_tool(() => {
    write_file("f.sheet", letters)
    expect run_command("export f.sheet") == CommandResult { stdout: fnt }
  })
}

test "a line is drawn and broken without its last digit's spare room" with scenarios {
  picture = """
    11 1
    #....#......#
    #....#......#
    #....#......#
    #....#......# <

    0 11
    ###....#....#
    #.#....#....#
    #.#....#....#
    ###....#....# <


    """

  with_tool(() => {
    write_file("f/a.sheet", counter_sheet + "digits 5\nletters space\n. <")
    write_file("f/b.sheet", "digits 5")
    expect run_command("preview f --width 13 '11 1 0 11'") == CommandResult { stdout: picture }
  })
}

test "a mistake in digits refuses the font" with scenarios {
  with_tool(() => {
    write_file("f/a.sheet", counter_sheet + "digits 4")
    write_file("f/b.sheet", "digits 5")
    expect run_command("build f") == refused("f/b.sheet:1: digits is already 4, at f/a.sheet:8")
    write_file("f.sheet", counter_sheet + "digits 1001")
    expect run_command("build f.sheet")
      == refused("f.sheet:8: digits takes one number, from 1 to 1000")
  })
}

test "the box for a missing digit is spaced like any other box" with scenarios {
  lacking = each("5", "?")
  picture = """
    T{lacking}{lacking}1{lacking}
    ###.................
    .#..................
    .#.###.###.......###
    .#.#.#.#.#.......#.#
    .#.#.#.#.#.......#.#
    .#.#.#.#.#.......#.#
    .#.###.###.#.....### <


    """

  with_tool(() => {
    tall_t = "letters T\n###{"\n.#.".repeat(6)} <\n"
    write_file("f.sheet", "ascent 7\ndescent 0\ndigits 6\nletters 1\n# <\n" + tall_t)
    expect run_command("preview f.sheet '{picture.lines()[0]}'") == CommandResult {
      exit_code: 1,
      stdout: picture,
      stderr: "f.sheet: the font lacks {lacking}\n",
    }
  })
}

test "a font is refused if digits would make letters touch, and nothing is written" with scenarios {
  command = each("build f.sheet -o font.json", "export f.sheet -o game", "preview f.sheet 1")
  with_tool(() => {
    write_file("font.json", "old")
    write_file("f.sheet", counter_sheet + "digits {each(1..=3)}")
    earlier = contents_of(".")
    expect run_command(command)
      == refused("f.sheet:8: digits has to be at least 4, or 0 would run into the . after it")
    expect contents_of(".") == earlier
  })
}

test "digits needn't leave the whole gap" with scenarios {
  with_tool(() => {
    write_file("f.sheet", sheet_of("1 a") + "gap 3\ndigits 2")
    expect run_command("preview f.sheet 11a1") == CommandResult { stdout: "11a1\n#.#.#...# <\n\n" }
  })
}

// Its 1 is wider than its advance.
const slanted_sheet = """
  ascent 4
  descent 0
  digits 3
  letters 0  1    .
          .. ...# .
          .. ..#. .
          .. .#.. .
          ## #... # <

  """

test "a slanted digit may reach past its advance, until a letter is in its way" with scenarios {
  with_tool(() => {
    write_file("f.sheet", slanted_sheet)
    expect run_command("preview f.sheet 11.")
      == CommandResult { stdout: "11.\n...#..#\n..#..#.\n.#..#..\n#..#..# <\n\n" }

    write_file("f.sheet", slanted_sheet + "letters '\n#\n.\n.\n. <")
    expect run_command("build f.sheet")
      == refused("f.sheet:3: digits has to be at least 5, or 1 would run into the ' after it")
  })
}

test "a box keeps clear of a slanted digit, and is in the same place after any digit"
    with scenarios {
  with_tool(() => {
    write_file("f.sheet", slanted_sheet)
    expect run_command("preview f.sheet '1?.'").stdout
      == "1?.\n...#.###..\n..#..#.#..\n.#...#.#..\n#....###.# <\n\n"
    expect run_command("preview f.sheet '0?.'").stdout
      == "0?.\n.....###..\n.....#.#..\n.....#.#..\n##...###.# <\n\n"
  })
}

test "a blank digit that's wider than its advance doesn't lengthen a line" with scenarios {
  with_tool(() => {
    write_file("f.sheet", sheet_of("1") + "digits 2\nletters 9 space\n........ . <")
    expect run_command("preview f.sheet -w 7 '1 91'").stdout == "1 91\n#.....# <\n\n"
    expect run_command("preview f.sheet -w 6 '1 91'").stdout == "1\n# <\n\n91\n..# <\n\n"
    expect run_command("preview f.sheet 19").stdout == "19\n#......... <\n\n"
  })
}

test "a digit that reaches past the line's last letter is drawn whole" with scenarios {
  with_tool(() => {
    write_file("f.sheet", "ascent 3\ndescent 0\ndigits 2\nletters 1 .\n....# .\n..... .\n#.... # <")
    expect run_command("preview f.sheet 1.").stdout == "1.\n....#\n.....\n#.#.. <\n\n"
  })
}

// In the words, none stands for a digit that the font lacks.
test "swapping one digit for another changes no pixel of a preview but its own" (
  design: Design,
  words: [[LetterIndex?; 3]; 2],
) with scenarios {
  expected = Model(Design { ..design, spare: design.spare else 1 })
  if expected.is_refused() { return }
  texts = words.map(word => word.map(index => index.map(at => model.names[at]) else "7").join(""))
  with_tool(() => {
    write_file("s", expected.sheet + "letters 1\n. <")
    around = previewed(run_command("preview s '{texts.join("1")}'"))
    var pens = Set<Int>()
    for digit in 1..=3 {
      screen = previewed(run_command("preview s '{texts.join(model.names[digit])}'"))
      own = screen.filter(p => not around.has(p))
      expect screen.size == around.size + own.size
      expect not touches(own, around)
      expect own.map(p => (p.0 - own[0].0, p.1)) == expected.letters[digit].ink
      if own.first() is some(leftmost) { pens.add(leftmost.0) }
    }

    expect pens.size <= 1
  })
}
