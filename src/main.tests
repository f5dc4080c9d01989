// These tests run the real main on a simulated machine.
import file_details
import server/scenarios { CommandResult, read_file, read_file_bytes, run_command, write_file }
import ./engine
import ./model { Design, Model }
import ./screens { previewed, touches }
import ./viewer

pub const sheet = """
  ascent 4
  descent 1
  letters T   . space
          ### . .
          .#. . .
          .#. . .
          .#. # . <
  """

pub const described = """
  \{"line_height":5,"ascent":4,"descent":1,"glyphs":[
  \{"char":" ","code":32,"advance":2,"top":0,"rows":[],"kerning":\{}},
  \{"char":".","code":46,"advance":2,"top":1,"rows":["#"],"kerning":\{"T":-1}},
  \{"char":"T","code":84,"advance":4,"top":4,"rows":["###",".#.",".#.",".#."],"kerning":\{".":-1}}
  ]}

  """

pub fn with_tool(scene: fn()) {
  scenarios.run(main, autostart: false, files: [("font/a.sheet", sheet)], scene)
}

pub fn refused(message: Str) -> CommandResult {
  CommandResult { exit_code: 2, stderr: "{message}\n" }
}

// Makes each name in the folder a link to the next.
pub fn make_chain(folder: Str, names: [Text]) {
  for at in 1..names.size {
    path = system.any_path("{folder}/{names[at - 1]}")
    io.remove(path)
    file_details.make_symlink(system.any_path(names[at]), path)
  }
}

// A sheet that draws each of these letters as one pixel.
pub fn sheet_of(letters: Str) -> Text {
  "ascent 1\ndescent 0\nletters {letters}\n{"# ".repeat(letters.words().count())}<\n"
}

// A letter of three columns and six rows. It has a row above the line and a row below it.
type Block = [[Bool; 3]; 6]
type Letter = a | b | c | acute_a

fn block_sheet(blocks: [Block; 3]) -> Text {
  var text =
    "ascent 3\ndescent 1\ncompose á\naccents top acute\n.#\n+.\nletters a b c\nt.. ... ...\n"
  for row in 0..6 {
    for block in blocks {
      text.add(block[row].map(on => if on { "#" } else { "." }).join("") + " ")
    }

    text.add(if row == 3 { "<\n" } else { "\n" })
  }

  text
}

// This draws from the description as README.md tells a game to, and so checks what leaves the
// program.
test "a game gets every pixel, no letters that touch, and what the preview showed" (
  blocks: [Block; 3],
  word: [Letter; 5],
) with scenarios {
  with_tool(() => {
    write_file("random.sheet", block_sheet(blocks))
    built = run_command("build random.sheet")
    game = screens.load(built.stdout)
    entries = game.glyphs
    expect entries.map(entry => entry.char) == ["a", "b", "c", "á"]

    for at, entry in entries {
      block = blocks[at % 3]
      is_accented = at == 3
      pixels = block.sum(row => row.count(on => on)) + if is_accented { 1 } else { 0 }
      expect entry.ink().size == pixels
      is_too_tall = is_accented or block[0].has(true) or block[5].has(true)
      expect built.stderr.contains("{entry.char} exceeds") == is_too_tall
    }

    text = word.map(letter => entries[Int(letter)].char).join("")
    expect previewed(run_command("preview random.sheet {text}")) == game.draw_apart(text)
  })
}

type LetterIndex = Int where 0 <= it < 5

fn has_crowded_digits(result: CommandResult) -> Bool {
  result.exit_code == 2
    and result.stdout == ""
    and result.stderr.contains("digits has to be at least")
}

test "a font of any widths, settings and stacks of accents agrees with a slow model" (
  design: Design,
  word: [LetterIndex; 6],
) with scenarios {
  expected = Model(design)
  with_tool(() => {
    write_file("s", expected.sheet)
    built = run_command("build s -o font.json")
    if expected.is_refused() {
      expect has_crowded_digits(built) and read_file("font.json") is none
      return
    }

    expect built.stderr.lines().map(line => "{line}").sorted() == expected.warnings.sorted()
    expect built.exit_code == if expected.warnings.is_empty() { 0 } else { 1 }

    game = screens.load(read_file("font.json") else "")
    expect (game.ascent, game.descent) == (expected.ascent, expected.descent)
    expect game.line_height == expected.ascent + expected.descent
    expect game.glyphs.map(entry => entry.char) == model.names
    for at, letter in expected.letters {
      entry = game.glyphs[at]
      expect entry.code == model.codes[at] and entry.advance == expected.advance(at)
      expect entry.ink() == letter.ink
      var kerning = Map<Text, Int>()
      for next in 0..expected.letters.size {
        amount = expected.kerning(at, next)
        if amount != 0 { kerning[model.names[next]] = amount }
      }

      expect entry.kerning == kerning
    }

    text = word.map(index => model.names[index]).join("")
    shown = run_command("preview s {text}")
    expect (shown.stderr, shown.exit_code) == (built.stderr, built.exit_code)
    expect previewed(shown) == game.draw_apart(text)
  })
}

// The first line of every .fnt.
fn info(face: Str, size: Int) -> Text {
  "info face=\"{face}\" size={size} bold=0 italic=0 charset=\"\" unicode=1 stretchH=100 smooth=0 "
    + "aa=1 padding=0,0,0,0 spacing=1,1\n"
}

const top_sheet = """
  ascent 4
  descent 1
  letters T   o   p   . space
          ### ... ... . ..
          .#. ... ... . ..
          .#. ### ##. . ..
          .#. ### ##. # .. <
          ... ... #.. . ..

  """

const top_fnt = info("font", 5) + """
  common lineHeight=5 base=4 scaleW=16 scaleH=16 pages=1 packed=0
  page id=0 file="font_0.png"
  chars count=5
  char id=32 x=0 y=0 width=0 height=0 xoffset=0 yoffset=0 xadvance=3 page=0 chnl=15
  char id=46 x=12 y=1 width=1 height=1 xoffset=0 yoffset=3 xadvance=2 page=0 chnl=15
  char id=84 x=1 y=1 width=3 height=4 xoffset=0 yoffset=0 xadvance=4 page=0 chnl=15
  char id=111 x=8 y=1 width=3 height=2 xoffset=0 yoffset=2 xadvance=4 page=0 chnl=15
  char id=112 x=5 y=1 width=2 height=3 xoffset=0 yoffset=2 xadvance=3 page=0 chnl=15
  kernings count=6
  kerning first=46 second=84 amount=-1
  kerning first=84 second=46 amount=-1
  kerning first=84 second=111 amount=-1
  kerning first=84 second=112 amount=-1
  kerning first=111 second=84 amount=-1
  kerning first=112 second=84 amount=-1

  """

test "export prints the .fnt, and writes nothing" with scenarios {
  with_tool(() => {
    write_file("f.sheet", top_sheet)
    names = io.list_names(".")
    expect run_command("export f.sheet") == CommandResult { stdout: top_fnt }
    expect io.list_names(".") == names
  })
}

test "glyphs with the same picture share a spot, at any height" with scenarios {
  letters = """
    ascent 3
    descent 1
    tuck 0
    letters A   , ' U+1F600
            .#. . # #.#
            ### . # ...
            #.# # . ### <
            ... # . ...
    compose U+0410 = A

    """

  fnt = info("ui-small_2", 4) + """
    common lineHeight=4 base=3 scaleW=16 scaleH=16 pages=1 packed=0
    page id=0 file="ui-small_2_0.png"
    chars count=5
    char id=39 x=9 y=1 width=1 height=2 xoffset=0 yoffset=0 xadvance=2 page=0 chnl=15
    char id=44 x=9 y=1 width=1 height=2 xoffset=0 yoffset=2 xadvance=2 page=0 chnl=15
    char id=65 x=1 y=1 width=3 height=3 xoffset=0 yoffset=0 xadvance=4 page=0 chnl=15
    char id=1040 x=1 y=1 width=3 height=3 xoffset=0 yoffset=0 xadvance=4 page=0 chnl=15
    char id=128512 x=5 y=1 width=3 height=3 xoffset=0 yoffset=0 xadvance=4 page=0 chnl=15
    kernings count=0

    """

  with_tool(() => {
    write_file("f.sheet", letters)
    expect run_command("export f.sheet --name ui-small_2") == CommandResult { stdout: fnt }
  })
}

test "a picture that doesn't fit starts a row, or else a page" with scenarios {
  letters = """
    ascent 3
    descent 0
    tuck 0
    letters a  b   c      d  e
            .. ### ...... .. .
            ## #.# ###### .. .
            #. ### #....# ## # <

    """

  fnt = info("font", 3) + """
    common lineHeight=3 base=3 scaleW=8 scaleH=8 pages=2 packed=0
    page id=0 file="font_0.png"
    page id=1 file="font_1.png"
    chars count=5
    char id=97 x=5 y=1 width=2 height=2 xoffset=0 yoffset=1 xadvance=3 page=0 chnl=15
    char id=98 x=1 y=1 width=3 height=3 xoffset=0 yoffset=0 xadvance=4 page=0 chnl=15
    char id=99 x=1 y=5 width=6 height=2 xoffset=0 yoffset=1 xadvance=7 page=0 chnl=15
    char id=100 x=1 y=1 width=2 height=1 xoffset=0 yoffset=2 xadvance=3 page=1 chnl=15
    char id=101 x=4 y=1 width=1 height=1 xoffset=0 yoffset=2 xadvance=2 page=1 chnl=15
    kernings count=0

    """

  with_tool(() => {
    write_file("f.sheet", letters)
    expect run_command("export f.sheet --size 8") == CommandResult { stdout: fnt }
  })
}

test "a page grows until the widest glyph fits" with scenarios {
  letters = """
    ascent 2
    descent 0
    letters _               space
            ############### ... <

    """

  fnt = info("font", 2) + """
    common lineHeight=2 base=2 scaleW=32 scaleH=32 pages=1 packed=0
    page id=0 file="font_0.png"
    chars count=2
    char id=32 x=0 y=0 width=0 height=0 xoffset=0 yoffset=0 xadvance=4 page=0 chnl=15
    char id=95 x=1 y=1 width=15 height=1 xoffset=0 yoffset=1 xadvance=16 page=0 chnl=15
    kernings count=0

    """

  with_tool(() => {
    write_file("f.sheet", letters)
    expect run_command("export f.sheet") == CommandResult { stdout: fnt }
  })
}

test "a tall letter is reported, and exported whole" with scenarios {
  letters = """
    ascent 3
    descent 0
    tuck 0
    letters E
            .t.
            ###
            ##.
            ### <
    accents top acute
                .#
                +.
    compose É

    """

  fnt = info("font", 3) + """
    common lineHeight=3 base=3 scaleW=16 scaleH=16 pages=1 packed=0
    page id=0 file="font_0.png"
    chars count=2
    char id=69 x=5 y=1 width=3 height=3 xoffset=0 yoffset=0 xadvance=4 page=0 chnl=15
    char id=201 x=1 y=1 width=3 height=5 xoffset=0 yoffset=-2 xadvance=4 page=0 chnl=15
    kernings count=0

    """

  with_tool(() => {
    write_file("f.sheet", letters)
    warning = "f.sheet:12: É exceeds the line height: 2 rows above\n"
    expect run_command("export f.sheet")
      == CommandResult { exit_code: 1, stdout: fnt, stderr: warning }
  })
}

const wide_sheet = "ascent 3\ndescent 0\nletters i W\n# #...#\n# #.#.#\n# .#.#. <\n"

test "a glyph that's too large for a page is refused" with scenarios {
  with_tool(() => {
    write_file("f.sheet", wide_sheet)
    expect run_command("export f.sheet --size 6")
      == refused("f.sheet:3: W doesn't fit on a page of 6 pixels")
    expect run_command("export f.sheet --size 7").exit_code == 0
  })
}

test "export takes just the names and sizes that it should" with scenarios {
  with_tool(() => {
    write_file("f.sheet", sheet_of("a"))
    for option in ["--size 4", "--size 4096", "--name azAZ09-_", "--name 7", "--name=-"] {
      expect run_command("export f.sheet {option}").exit_code == 0
    }

    for option in ["--size 3", "--size 4097", "--size x", "--name ''", "--name é", "--name a.b"] {
      result = run_command("export f.sheet {option}")
      expect result.exit_code == 2 and result.stdout == "" and result.stderr.contains(option[..6])
    }
  })
}

fn page_at(path: Str) -> List<Text> {
  grid = viewer.view(read_file_bytes(path) else panic("there's no {path}"))
  grid.map(row => row.map(is_ink => if is_ink { "#" } else { "." }).join(""))
}

test "export makes the folder, and saves the .fnt and its page there" with scenarios {
  with_tool(() => {
    write_file("f.sheet", top_sheet)
    expect run_command("export f.sheet {each("-o", "--out")} game/fonts") == CommandResult {}
    expect io.list_names("game/fonts") == ["font.fnt", "font_0.png"]
    expect read_file("game/fonts/font.fnt") == top_fnt
    page = page_at("game/fonts/font_0.png")
    expect page[..5] == [
      "................",
      ".###.##.###.#...",
      "..#..##.###.....",
      "..#..#..........",
      "..#.............",
    ]
    expect page[5..] == List.filled(11, ".".repeat(16))
  })
}

test "a font with no glyphs still gets a page" with scenarios {
  with_tool(() => {
    write_file("f.sheet", "ascent 1\ndescent 0")
    expect run_command("export f.sheet -o game --size 4") == CommandResult {}
    expect (read_file("game/font.fnt") else "").ends_with("chars count=0\nkernings count=0\n")
    expect page_at("game/font_0.png") == ["....", "....", "....", "...."]
  })
}

// Each entry of the folder, with its bytes if it leads to a file, and whether it's a link.
pub fn contents_of(folder: Str) -> Map<Text, (List<u8>?, Bool)> {
  Map.of(io.list(system.any_path(folder)), entry => {
    path = system.any_path("{folder}/{entry.name}")
    bytes: List<u8>? = if io.stat(path)?.kind == :file { io.read(path) } else { none }
    (entry.name, (bytes, io.stat_no_follow(path)?.kind == :link))
  })
}

// With `--size 5`, each of its letters has a page.
pub const two_page_sheet = "ascent 3\ndescent 0\nletters i L\n## #.\n## #.\n## ## <\n"

test "exporting again replaces the .fnt and its pages, and nothing else" with scenarios {
  with_tool(() => {
    write_file("f.sheet", two_page_sheet)
    write_file("game/notes.txt", "notes")
    expect run_command("export f.sheet -o game --size 5") == CommandResult {}
    expect run_command("export f.sheet -o game --size 5 --name bold") == CommandResult {}
    expect run_command("export font -o fresh") == CommandResult {}
    var expected = contents_of("game")
    expect expected.size == 7
    for name, entry in contents_of("fresh") { expected[name] = entry }

    expect run_command("export font -o game") == CommandResult {}
    expect contents_of("game") == expected
  })
}

test "an export that's refused creates and changes nothing" with scenarios {
  arguments = each("wide --size 6", "slip", "gone", "font --name ../font", "font --size 3")
  with_tool(() => {
    write_file("wide", wide_sheet)
    write_file("slip", wide_sheet + "letters x")
    expect run_command("export font -o game") == CommandResult {}
    earlier = (contents_of("."), contents_of("game"))
    result = run_command("export {arguments} -o {each("game", "new/fonts")}")
    expect result.exit_code == 2 and result.stdout == "" and result.stderr != ""
    expect (contents_of("."), contents_of("game")) == earlier
  })
}

pub fn export_two_pages() -> CommandResult { run_command("export game/a.txt -o game --size 5") }

// The scene starts with a good export, so that a later one has something to harm.
pub fn with_export(scene: fn()) {
  with_tool(() => {
    write_file("game/a.txt", two_page_sheet)
    expect export_two_pages() == CommandResult {}
    scene()
  })
}

pub const exported_files: List<Text> = ["font.fnt", "font_0.png", "font_1.png"]

// Its pages have the same size as those of two_page_sheet, but other pictures.
const three_page_sheet =
  "ascent 3\ndescent 0\nletters H O T\n#.# ### ###\n### #.# .#.\n#.# ### .#. <\n"

// What an engine would load from the folder: the .fnt, and each page that it names.
fn loaded(folder: Str) -> (Text, List<List<u8>?>)? {
  fnt = try read_file("{folder}/font.fnt")
  files =
    fnt.lines().filter(line => line.starts_with("page ")).filter_map(line => line.split('"').get(1))

  pages = files.map(file => read_file_bytes("{folder}/{file}"))
  (fnt, pages)
}

test "whatever fails, a .fnt is never left with the wrong pages" with scenarios {
  with_export(() => {
    write_file("new.sheet", three_page_sheet)
    expect run_command("export new.sheet -o fresh --size 5") == CommandResult {}
    (earlier, wanted) = (loaded("game"), loaded("fresh"))
    result = simulate(() => run_command("export new.sheet -o game --size 5"))
    if each(false, true) { scenarios.power_loss() }

    found = loaded("game")
    expect found == wanted or (result.exit_code != 0 and (found is none or found == earlier))
    expect read_file("game/a.txt") == two_page_sheet and read_file("new.sheet") == three_page_sheet

    expect run_command("export new.sheet -o game --size 5") == CommandResult {}
    expect loaded("game") == wanted
  })
}

test "two exports to one folder don't mix their files" with scenarios {
  with_tool(() => {
    write_file("two.sheet", two_page_sheet)
    write_file("three.sheet", three_page_sheet)
    if each(false, true) {
      expect run_command("export font -o game") == CommandResult {}
    }

    scenarios.check_concurrent(
      "export two.sheet -o game --size 5",
      "export three.sheet -o game --size 5",
    )
  })
}

test "an export that can't lock its folder changes nothing" with scenarios {
  with_export(() => {
    expected = contents_of("game")
    scenarios.main_host().edit_disk(disk => { disk.has_flock = false })
    expect export_two_pages() == refused("game: the disk or system doesn't support that")
    expect contents_of("game") == expected
  })
}

// How many pixels a page has beyond the least that its font needs.
type Slack = Int where 0 <= it <= 8

test "an engine draws any exported font as the preview and a slow model do" (
  design: Design,
  slack: Slack?,
  word: [LetterIndex; 6],
) with scenarios {
  expected = Model(design)
  sides = expected.letters.filter_map(letter => {
    rows = letter.ink.map(cell => cell.1)
    max(letter.width, (try rows.max()) - (try rows.min()) + 1)
  })

  least = max(4, 2 + (sides.max() else 0))
  size: Text = if slack is some(extra) { "--size {least + extra}" } else { "" }
  with_tool(() => {
    write_file("s", expected.sheet)
    expect run_command("export s --size {least - 1}").exit_code == 2
    exported = run_command("export s -o game {size}")
    if expected.is_refused() {
      expect has_crowded_digits(exported) and not io.exists("game")
      return
    }

    fnt = read_file("game/font.fnt") else ""
    expect run_command("export s {size}") == CommandResult { ..exported, stdout: fnt }

    game = engine.load(fnt, file => read_file_bytes("game/{file}") else [])
    expect game.is_tidy()
    expect game.common["lineHeight"] == expected.ascent + expected.descent
    for at, letter in expected.letters {
      expect game.draw(model.names[at]) == letter.ink
      expect game.chars[model.codes[at]]["xadvance"] == expected.advance(at)
      for next, code in model.codes {
        amount = expected.kerning(at, next)
        expect game.kernings.get((model.codes[at], code)) == if amount == 0 { none } else { amount }
      }
    }

    text = word.map(index => model.names[index]).join("")
    shown = run_command("preview s {text}")
    expect exported == CommandResult { ..shown, stdout: "" }
    expect game.draw(text) == previewed(shown)
  })
}

test "a glyph for a tab or a line break is exported, though a preview doesn't draw it"
    with scenarios {
  with_tool(() => {
    write_file("f.sheet", sheet_of("a U+0009 U+000A") + "letters space\n. <")
    expect run_command("export f.sheet -o game") == CommandResult {}
    fnt = read_file("game/font.fnt") else ""
    game = engine.load(fnt, file => read_file_bytes("game/{file}") else [])
    expect game.draw("a\t\n") == [(0, 0), (2, 0), (4, 0)]
    expect run_command("preview f.sheet 'a\ta\na'").stdout == "a a\n#...# <\n\na\n# <\n\n"
  })
}

const counter_sheet = """
  ascent 4
  descent 0
  letters 0   1 7   . T
          ### # ### . ###
          #.# # ..# . .#.
          #.# # .#. . .#.
          ### # .#. # .#. <

  """

test "with digits, a preview gives each digit one advance and closes up none" with scenarios {
  picture = """
    7.10
    ###...#...###
    ..#...#...#.#
    .#....#...#.#
    .#..#.#...### <

    1.77
    #.....###.###
    #.......#...#
    #......#...#.
    #...#..#...#. <

    T.1
    ###..#
    .#...#
    .#...#
    .#.#.# <


    """

  with_tool(() => {
    write_file("f.sheet", counter_sheet + "digits 4")
    expect run_command("preview f.sheet 7.10 1.77 T.1") == CommandResult { stdout: picture }
  })
}

test "without digits, they're spaced like any other letter" with scenarios {
  picture = """
    7.10
    ###..#.###
    ..#..#.#.#
    .#...#.#.#
    .#.#.#.### <

    1.77
    #..###.###
    #....#...#
    #...#...#.
    #.#.#...#. <


    """

  with_tool(() => {
    write_file("f.sheet", counter_sheet)
    expect run_command("preview f.sheet 7.10 1.77") == CommandResult { stdout: picture }
  })
}

test "build and export follow digits, and other letters keep their pairs" with scenarios {
  built = """
    \{"line_height":4,"ascent":4,"descent":0,"glyphs":[
    \{"char":".","code":46,"advance":2,"top":1,"rows":["#"],"kerning":\{"T":-1}},
    \{"char":"0","code":48,"advance":5,"top":4,"rows":["###","#.#","#.#","###"],"kerning":\{}},
    \{"char":"1","code":49,"advance":5,"top":4,"rows":["#","#","#","#"],"kerning":\{}},
    \{"char":"7","code":55,"advance":5,"top":4,"rows":["###","..#",".#.",".#."],"kerning":\{}},
    \{"char":"T","code":84,"advance":4,"top":4,"rows":["###",".#.",".#.",".#."],"kerning":\{".":-1}}
    ]}

    """

  fnt = info("font", 4) + """
    common lineHeight=4 base=4 scaleW=16 scaleH=16 pages=1 packed=0
    page id=0 file="font_0.png"
    chars count=5
    char id=46 x=1 y=6 width=1 height=1 xoffset=0 yoffset=3 xadvance=2 page=0 chnl=15
    char id=48 x=1 y=1 width=3 height=4 xoffset=0 yoffset=0 xadvance=5 page=0 chnl=15
    char id=49 x=5 y=1 width=1 height=4 xoffset=0 yoffset=0 xadvance=5 page=0 chnl=15
    char id=55 x=7 y=1 width=3 height=4 xoffset=0 yoffset=0 xadvance=5 page=0 chnl=15
    char id=84 x=11 y=1 width=3 height=4 xoffset=0 yoffset=0 xadvance=4 page=0 chnl=15
    kernings count=2
    kerning first=46 second=84 amount=-1
    kerning first=84 second=46 amount=-1

    """

  with_tool(() => {
    write_file("f.sheet", counter_sheet + "digits 5")
    expect run_command("build f.sheet") == CommandResult { stdout: built }
    expect run_command("export f.sheet") == CommandResult { stdout: fnt }
  })
}

test "a composed or blank digit is a digit, and a copy or another script's isn't" with scenarios {
  letters = """
    ascent 3
    descent 0
    gap 2
    digits 6
    letters O   1 U+0661 9
            ### # #      ..
            #.# # #      ..
            ### # .      .. <
    compose 0 = O
    compose l = 1

    """

  fnt = info("font", 3) + """
    common lineHeight=3 base=3 scaleW=16 scaleH=16 pages=1 packed=0
    page id=0 file="font_0.png"
    chars count=6
    char id=48 x=1 y=1 width=3 height=3 xoffset=0 yoffset=0 xadvance=6 page=0 chnl=15
    char id=49 x=5 y=1 width=1 height=3 xoffset=0 yoffset=0 xadvance=6 page=0 chnl=15
    char id=57 x=0 y=0 width=0 height=0 xoffset=0 yoffset=0 xadvance=6 page=0 chnl=15
    char id=79 x=1 y=1 width=3 height=3 xoffset=0 yoffset=0 xadvance=5 page=0 chnl=15
    char id=108 x=5 y=1 width=1 height=3 xoffset=0 yoffset=0 xadvance=3 page=0 chnl=15
    char id=1633 x=7 y=1 width=1 height=2 xoffset=0 yoffset=0 xadvance=3 page=0 chnl=15
    kernings count=0

    """

  with_tool(() => {
    write_file("f.sheet", letters)
    expect run_command("export f.sheet") == CommandResult { stdout: fnt }
  })
}

test "a line is drawn and broken without its last digit's spare room" with scenarios {
  picture = """
    11 1
    #....#......#
    #....#......#
    #....#......#
    #....#......# <

    0 11
    ###....#....#
    #.#....#....#
    #.#....#....#
    ###....#....# <


    """

  with_tool(() => {
    write_file("f/a.sheet", counter_sheet + "digits 5\nletters space\n. <")
    write_file("f/b.sheet", "digits 5")
    expect run_command("preview f --width 13 '11 1 0 11'") == CommandResult { stdout: picture }
  })
}

test "a mistake in digits refuses the font" with scenarios {
  with_tool(() => {
    write_file("f/a.sheet", counter_sheet + "digits 4")
    write_file("f/b.sheet", "digits 5")
    expect run_command("build f") == refused("f/b.sheet:1: digits is already 4, at f/a.sheet:8")
    write_file("f.sheet", counter_sheet + "digits 1001")
    expect run_command("build f.sheet")
      == refused("f.sheet:8: digits takes one number, from 1 to 1000")
  })
}

test "the box for a missing digit is spaced like any other box" with scenarios {
  lacking = each("5", "?")
  picture = """
    T{lacking}{lacking}1{lacking}
    ###.................
    .#..................
    .#.###.###.......###
    .#.#.#.#.#.......#.#
    .#.#.#.#.#.......#.#
    .#.#.#.#.#.......#.#
    .#.###.###.#.....### <


    """

  with_tool(() => {
    tall_t = "letters T\n###{"\n.#.".repeat(6)} <\n"
    write_file("f.sheet", "ascent 7\ndescent 0\ndigits 6\nletters 1\n# <\n" + tall_t)
    expect run_command("preview f.sheet '{picture.lines()[0]}'") == CommandResult {
      exit_code: 1,
      stdout: picture,
      stderr: "f.sheet: the font lacks {lacking}\n",
    }
  })
}

test "a font is refused if digits would make letters touch, and nothing is written" with scenarios {
  command = each("build f.sheet -o font.json", "export f.sheet -o game", "preview f.sheet 1")
  with_tool(() => {
    write_file("font.json", "old")
    write_file("f.sheet", counter_sheet + "digits {each(1..=3)}")
    earlier = contents_of(".")
    expect run_command(command)
      == refused("f.sheet:8: digits has to be at least 4, or 0 would run into the . after it")
    expect contents_of(".") == earlier
  })
}

test "digits needn't leave the whole gap" with scenarios {
  with_tool(() => {
    write_file("f.sheet", sheet_of("1 a") + "gap 3\ndigits 2")
    expect run_command("preview f.sheet 11a1") == CommandResult { stdout: "11a1\n#.#.#...# <\n\n" }
  })
}

// Its 1 is wider than its advance.
const slanted_sheet = """
  ascent 4
  descent 0
  digits 3
  letters 0  1    .
          .. ...# .
          .. ..#. .
          .. .#.. .
          ## #... # <

  """

test "a slanted digit may reach past its advance, until a letter is in its way" with scenarios {
  with_tool(() => {
    write_file("f.sheet", slanted_sheet)
    expect run_command("preview f.sheet 11.")
      == CommandResult { stdout: "11.\n...#..#\n..#..#.\n.#..#..\n#..#..# <\n\n" }

    write_file("f.sheet", slanted_sheet + "letters '\n#\n.\n.\n. <")
    expect run_command("build f.sheet")
      == refused("f.sheet:3: digits has to be at least 5, or 1 would run into the ' after it")
  })
}

test "a box keeps clear of a slanted digit, and is in the same place after any digit"
    with scenarios {
  with_tool(() => {
    write_file("f.sheet", slanted_sheet)
    expect run_command("preview f.sheet '1?.'").stdout
      == "1?.\n...#.###..\n..#..#.#..\n.#...#.#..\n#....###.# <\n\n"
    expect run_command("preview f.sheet '0?.'").stdout
      == "0?.\n.....###..\n.....#.#..\n.....#.#..\n##...###.# <\n\n"
  })
}

test "a blank digit that's wider than its advance doesn't lengthen a line" with scenarios {
  with_tool(() => {
    write_file("f.sheet", sheet_of("1") + "digits 2\nletters 9 space\n........ . <")
    expect run_command("preview f.sheet -w 7 '1 91'").stdout == "1 91\n#.....# <\n\n"
    expect run_command("preview f.sheet -w 6 '1 91'").stdout == "1\n# <\n\n91\n..# <\n\n"
    expect run_command("preview f.sheet 19").stdout == "19\n#......... <\n\n"
  })
}

test "a digit that reaches past the line's last letter is drawn whole" with scenarios {
  with_tool(() => {
    write_file("f.sheet", "ascent 3\ndescent 0\ndigits 2\nletters 1 .\n....# .\n..... .\n#.... # <")
    expect run_command("preview f.sheet 1.").stdout == "1.\n....#\n.....\n#.#.. <\n\n"
  })
}

// In the words, none stands for a digit that the font lacks.
test "swapping one digit for another changes no pixel of a preview but its own" (
  design: Design,
  words: [[LetterIndex?; 3]; 2],
) with scenarios {
  expected = Model(Design { ..design, spare: design.spare else 1 })
  if expected.is_refused() { return }
  texts = words.map(word => word.map(index => index.map(at => model.names[at]) else "7").join(""))
  with_tool(() => {
    write_file("s", expected.sheet + "letters 1\n. <")
    around = previewed(run_command("preview s '{texts.join("1")}'"))
    var pens = Set<Int>()
    for digit in 1..=3 {
      screen = previewed(run_command("preview s '{texts.join(model.names[digit])}'"))
      own = screen.filter(p => not around.has(p))
      expect screen.size == around.size + own.size
      expect not touches(own, around)
      expect own.map(p => (p.0 - own[0].0, p.1)) == expected.letters[digit].ink
      if own.first() is some(leftmost) { pens.add(leftmost.0) }
    }

    expect pens.size <= 1
  })
}
