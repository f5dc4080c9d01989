// The .fnt and the pages that `export` makes.
import io
import server/scenarios { CommandResult, read_file, read_file_bytes, run_command, write_file }
import ../engine
import ../main { info, refused, sheet_of, wide_sheet, with_tool }
import ../viewer

const top_sheet = """
  ascent 4
  descent 1
  letters T   o   p   . space
          ### ... ... . ..
          .#. ... ... . ..
          .#. ### ##. . ..
          .#. ### ##. # .. <
          ... ... #.. . ..

  """

const top_fnt = info("font", 5) + """
  common lineHeight=5 base=4 scaleW=16 scaleH=16 pages=1 packed=0
  page id=0 file="font_0.png"
  chars count=5
  char id=32 x=0 y=0 width=0 height=0 xoffset=0 yoffset=0 xadvance=3 page=0 chnl=15
  char id=46 x=12 y=1 width=1 height=1 xoffset=0 yoffset=3 xadvance=2 page=0 chnl=15
  char id=84 x=1 y=1 width=3 height=4 xoffset=0 yoffset=0 xadvance=4 page=0 chnl=15
  char id=111 x=8 y=1 width=3 height=2 xoffset=0 yoffset=2 xadvance=4 page=0 chnl=15
  char id=112 x=5 y=1 width=2 height=3 xoffset=0 yoffset=2 xadvance=3 page=0 chnl=15
  kernings count=6
  kerning first=46 second=84 amount=-1
  kerning first=84 second=46 amount=-1
  kerning first=84 second=111 amount=-1
  kerning first=84 second=112 amount=-1
  kerning first=111 second=84 amount=-1
  kerning first=112 second=84 amount=-1

  """

test "export prints the .fnt, and writes nothing" with scenarios {
  with_tool(() => {
    write_file("f.sheet", top_sheet)
    names = io.list_names(".")
    expect run_command("export f.sheet") == CommandResult { stdout: top_fnt }
    expect io.list_names(".") == names
  })
}

fn page_at(path: Str) -> List<Text> {
  grid = viewer.view(read_file_bytes(path) else panic("there's no {path}"))
  grid.map(row => row.map(is_ink => if is_ink { "#" } else { "." }).join(""))
}

test "export makes the folder, and saves the .fnt and its page there" with scenarios {
  with_tool(() => {
    write_file("f.sheet", top_sheet)
    expect run_command("export f.sheet {each("-o", "--out")} game/fonts") == CommandResult {}
    expect io.list_names("game/fonts") == ["font.fnt", "font_0.png"]
    expect read_file("game/fonts/font.fnt") == top_fnt
    page = page_at("game/fonts/font_0.png")
    expect page[..5] == [
      "................",
      ".###.##.###.#...",
      "..#..##.###.....",
      "..#..#..........",
      "..#.............",
    ]
    expect page[5..] == List.filled(11, ".".repeat(16))
  })
}

test "a font with no glyphs still gets a page" with scenarios {
  with_tool(() => {
    write_file("f.sheet", "ascent 1\ndescent 0")
    expect run_command("export f.sheet -o game --size 4") == CommandResult {}
    expect (read_file("game/font.fnt") else "").ends_with("chars count=0\nkernings count=0\n")
    expect page_at("game/font_0.png") == ["....", "....", "....", "...."]
  })
}

test "glyphs with the same picture share a spot, at any height" with scenarios {
  letters = """
    ascent 3
    descent 1
    tuck 0
    letters A   , ' U+1F600
            .#. . # #.#
            ### . # ...
            #.# # . ### <
            ... # . ...
    compose U+0410 = A

    """

  fnt = info("ui-small_2", 4) + """
    common lineHeight=4 base=3 scaleW=16 scaleH=16 pages=1 packed=0
    page id=0 file="ui-small_2_0.png"
    chars count=5
    char id=39 x=9 y=1 width=1 height=2 xoffset=0 yoffset=0 xadvance=2 page=0 chnl=15
    char id=44 x=9 y=1 width=1 height=2 xoffset=0 yoffset=2 xadvance=2 page=0 chnl=15
    char id=65 x=1 y=1 width=3 height=3 xoffset=0 yoffset=0 xadvance=4 page=0 chnl=15
    char id=1040 x=1 y=1 width=3 height=3 xoffset=0 yoffset=0 xadvance=4 page=0 chnl=15
    char id=128512 x=5 y=1 width=3 height=3 xoffset=0 yoffset=0 xadvance=4 page=0 chnl=15
    kernings count=0

    """

  with_tool(() => {
    write_file("f.sheet", letters)
    expect run_command("export f.sheet --name ui-small_2") == CommandResult { stdout: fnt }
  })
}

test "a picture that doesn't fit in its row starts a new row, or else a new page" with scenarios {
  letters = """
    ascent 3
    descent 0
    tuck 0
    letters a  b   c      d  e
            .. ### ...... .. .
            ## #.# ###### .. .
            #. ### #....# ## # <

    """

  fnt = info("font", 3) + """
    common lineHeight=3 base=3 scaleW=8 scaleH=8 pages=2 packed=0
    page id=0 file="font_0.png"
    page id=1 file="font_1.png"
    chars count=5
    char id=97 x=5 y=1 width=2 height=2 xoffset=0 yoffset=1 xadvance=3 page=0 chnl=15
    char id=98 x=1 y=1 width=3 height=3 xoffset=0 yoffset=0 xadvance=4 page=0 chnl=15
    char id=99 x=1 y=5 width=6 height=2 xoffset=0 yoffset=1 xadvance=7 page=0 chnl=15
    char id=100 x=1 y=1 width=2 height=1 xoffset=0 yoffset=2 xadvance=3 page=1 chnl=15
    char id=101 x=4 y=1 width=1 height=1 xoffset=0 yoffset=2 xadvance=2 page=1 chnl=15
    kernings count=0

    """

  with_tool(() => {
    write_file("f.sheet", letters)
    expect run_command("export f.sheet --size 8") == CommandResult { stdout: fnt }
  })
}

test "a page grows until the widest glyph fits" with scenarios {
  letters = """
    ascent 2
    descent 0
    letters _               space
            ############### ... <

    """

  fnt = info("font", 2) + """
    common lineHeight=2 base=2 scaleW=32 scaleH=32 pages=1 packed=0
    page id=0 file="font_0.png"
    chars count=2
    char id=32 x=0 y=0 width=0 height=0 xoffset=0 yoffset=0 xadvance=4 page=0 chnl=15
    char id=95 x=1 y=1 width=15 height=1 xoffset=0 yoffset=1 xadvance=16 page=0 chnl=15
    kernings count=0

    """

  with_tool(() => {
    write_file("f.sheet", letters)
    expect run_command("export f.sheet") == CommandResult { stdout: fnt }
  })
}

test "a tall letter is reported, and exported whole" with scenarios {
  letters = """
    ascent 3
    descent 0
    tuck 0
    letters E
            .t.
            ###
            ##.
            ### <
    accents top acute
                .#
                +.
    compose É

    """

  fnt = info("font", 3) + """
    common lineHeight=3 base=3 scaleW=16 scaleH=16 pages=1 packed=0
    page id=0 file="font_0.png"
    chars count=2
    char id=69 x=5 y=1 width=3 height=3 xoffset=0 yoffset=0 xadvance=4 page=0 chnl=15
    char id=201 x=1 y=1 width=3 height=5 xoffset=0 yoffset=-2 xadvance=4 page=0 chnl=15
    kernings count=0

    """

  with_tool(() => {
    write_file("f.sheet", letters)
    warning = "f.sheet:12: É exceeds the line height: 2 rows above\n"
    expect run_command("export f.sheet")
      == CommandResult { exit_code: 1, stdout: fnt, stderr: warning }
  })
}

test "a glyph that's too large for a page is refused" with scenarios {
  with_tool(() => {
    write_file("f.sheet", wide_sheet)
    expect run_command("export f.sheet --size 6")
      == refused("f.sheet:3: W doesn't fit on a page of 6 pixels")
    expect run_command("export f.sheet --size 7").exit_code == 0
  })
}

test "export takes a size from 4 to 4096 and a plain name, and refuses any other" with scenarios {
  with_tool(() => {
    write_file("f.sheet", sheet_of("a"))
    for option in ["--size 4", "--size 4096", "--name azAZ09-_", "--name 7", "--name=-"] {
      expect run_command("export f.sheet {option}").exit_code == 0
    }

    for option in ["--size 3", "--size 4097", "--size x", "--name ''", "--name é", "--name a.b"] {
      result = run_command("export f.sheet {option}")
      expect result.exit_code == 2 and result.stdout == "" and result.stderr.contains(option[..6])
    }
  })
}

test "a glyph for a tab or a line break is exported, though a preview doesn't draw it"
    with scenarios {
  with_tool(() => {
    write_file("f.sheet", sheet_of("a U+0009 U+000A") + "letters space\n. <")
    expect run_command("export f.sheet -o game") == CommandResult {}
    fnt = read_file("game/font.fnt") else ""
    game = engine.load(fnt, file => read_file_bytes("game/{file}") else [])
    expect game.draw("a\t\n") == [(0, 0), (2, 0), (4, 0)]
    expect run_command("preview f.sheet 'a\ta\na'").stdout == "a a\n#...# <\n\na\n# <\n\n"
  })
}
