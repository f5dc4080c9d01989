// The setting `digits`, in every command.
import server/scenarios { CommandResult, run_command, write_file }
import ../main { contents_of, info, refused, sheet_of, with_tool }

const counter_sheet = """
  ascent 4
  descent 0
  letters 0   1 7   . T
          ### # ### . ###
          #.# # ..# . .#.
          #.# # .#. . .#.
          ### # .#. # .#. <

  """

test "with digits, a preview gives each digit one advance and closes up none" with scenarios {
  picture = """
    7.10
    ###...#...###
    ..#...#...#.#
    .#....#...#.#
    .#..#.#...### <

    1.77
    #.....###.###
    #.......#...#
    #......#...#.
    #...#..#...#. <

    T.1
    ###..#
    .#...#
    .#...#
    .#.#.# <


    """

  with_tool(() => {
    write_file("f.sheet", counter_sheet + "digits 4")
    expect run_command("preview f.sheet 7.10 1.77 T.1") == CommandResult { stdout: picture }
  })
}

test "without the setting, digits are spaced like any other letter" with scenarios {
  picture = """
    7.10
    ###..#.###
    ..#..#.#.#
    .#...#.#.#
    .#.#.#.### <

    1.77
    #..###.###
    #....#...#
    #...#...#.
    #.#.#...#. <


    """

  with_tool(() => {
    write_file("f.sheet", counter_sheet)
    expect run_command("preview f.sheet 7.10 1.77") == CommandResult { stdout: picture }
  })
}

test "build and export follow digits, and other letters keep their pairs" with scenarios {
  built = """
    \{"line_height":4,"ascent":4,"descent":0,"glyphs":[
    \{"char":".","code":46,"advance":2,"top":1,"rows":["#"],"kerning":\{"T":-1}},
    \{"char":"0","code":48,"advance":5,"top":4,"rows":["###","#.#","#.#","###"],"kerning":\{}},
    \{"char":"1","code":49,"advance":5,"top":4,"rows":["#","#","#","#"],"kerning":\{}},
    \{"char":"7","code":55,"advance":5,"top":4,"rows":["###","..#",".#.",".#."],"kerning":\{}},
    \{"char":"T","code":84,"advance":4,"top":4,"rows":["###",".#.",".#.",".#."],"kerning":\{".":-1}}
    ]}

    """

  fnt = info("font", 4) + """
    common lineHeight=4 base=4 scaleW=16 scaleH=16 pages=1 packed=0
    page id=0 file="font_0.png"
    chars count=5
    char id=46 x=1 y=6 width=1 height=1 xoffset=0 yoffset=3 xadvance=2 page=0 chnl=15
    char id=48 x=1 y=1 width=3 height=4 xoffset=0 yoffset=0 xadvance=5 page=0 chnl=15
    char id=49 x=5 y=1 width=1 height=4 xoffset=0 yoffset=0 xadvance=5 page=0 chnl=15
    char id=55 x=7 y=1 width=3 height=4 xoffset=0 yoffset=0 xadvance=5 page=0 chnl=15
    char id=84 x=11 y=1 width=3 height=4 xoffset=0 yoffset=0 xadvance=4 page=0 chnl=15
    kernings count=2
    kerning first=46 second=84 amount=-1
    kerning first=84 second=46 amount=-1

    """

  with_tool(() => {
    write_file("f.sheet", counter_sheet + "digits 5")
    expect run_command("build f.sheet") == CommandResult { stdout: built }
    expect run_command("export f.sheet") == CommandResult { stdout: fnt }
  })
}

test "a composed or blank digit is a digit, and a copy or another script's isn't" with scenarios {
  letters = """
    ascent 3
    descent 0
    gap 2
    digits 6
    letters O   1 U+0661 9
            ### # #      ..
            #.# # #      ..
            ### # .      .. <
    compose 0 = O
    compose l = 1

    """

  fnt = info("font", 3) + """
    common lineHeight=3 base=3 scaleW=16 scaleH=16 pages=1 packed=0
    page id=0 file="font_0.png"
    chars count=6
    char id=48 x=1 y=1 width=3 height=3 xoffset=0 yoffset=0 xadvance=6 page=0 chnl=15
    char id=49 x=5 y=1 width=1 height=3 xoffset=0 yoffset=0 xadvance=6 page=0 chnl=15
    char id=57 x=0 y=0 width=0 height=0 xoffset=0 yoffset=0 xadvance=6 page=0 chnl=15
    char id=79 x=1 y=1 width=3 height=3 xoffset=0 yoffset=0 xadvance=5 page=0 chnl=15
    char id=108 x=5 y=1 width=1 height=3 xoffset=0 yoffset=0 xadvance=3 page=0 chnl=15
    char id=1633 x=7 y=1 width=1 height=2 xoffset=0 yoffset=0 xadvance=3 page=0 chnl=15
    kernings count=0

    """

  with_tool(() => {
    write_file("f.sheet", letters)
    expect run_command("export f.sheet") == CommandResult { stdout: fnt }
  })
}

test "a line is drawn and broken without its last digit's spare room" with scenarios {
  picture = """
    11 1
    #....#......#
    #....#......#
    #....#......#
    #....#......# <

    0 11
    ###....#....#
    #.#....#....#
    #.#....#....#
    ###....#....# <


    """

  with_tool(() => {
    write_file("f/a.sheet", counter_sheet + "digits 5\nletters space\n. <")
    write_file("f/b.sheet", "digits 5")
    expect run_command("preview f --width 13 '11 1 0 11'") == CommandResult { stdout: picture }
  })
}

test "digits needn't leave the whole gap" with scenarios {
  with_tool(() => {
    write_file("f.sheet", sheet_of("1 a") + "gap 3\ndigits 2")
    expect run_command("preview f.sheet 11a1") == CommandResult { stdout: "11a1\n#.#.#...# <\n\n" }
  })
}

test "a mistake in digits refuses the font" with scenarios {
  with_tool(() => {
    write_file("f/a.sheet", counter_sheet + "digits 4")
    write_file("f/b.sheet", "digits 5")
    expect run_command("build f") == refused("f/b.sheet:1: digits is already 4, at f/a.sheet:8")
    write_file("f.sheet", counter_sheet + "digits 1001")
    expect run_command("build f.sheet")
      == refused("f.sheet:8: digits takes one number, from 1 to 1000")
  })
}

test "a font is refused if digits would make letters touch, and nothing is written" with scenarios {
  command = each("build f.sheet -o font.json", "export f.sheet -o game", "preview f.sheet 1")
  with_tool(() => {
    write_file("font.json", "old")
    write_file("f.sheet", counter_sheet + "digits {each(1..=3)}")
    earlier = contents_of(".")
    expect run_command(command)
      == refused("f.sheet:8: digits has to be at least 4, or 0 would run into the . after it")
    expect contents_of(".") == earlier
  })
}

test "a font is refused if its only digit would run into itself" with scenarios {
  with_tool(() => {
    write_file("f.sheet", "ascent 2\ndescent 0\ndigits 3\nletters 7\n###\n..# <\n")
    expect run_command("build f.sheet")
      == refused("f.sheet:3: digits has to be at least 4, or 7 would run into the 7 after it")
  })
}

test "the box for a missing digit is spaced like any other box" with scenarios {
  lacking = each("5", "?")
  picture = """
    T{lacking}{lacking}1{lacking}
    ###.................
    .#..................
    .#.###.###.......###
    .#.#.#.#.#.......#.#
    .#.#.#.#.#.......#.#
    .#.#.#.#.#.......#.#
    .#.###.###.#.....### <


    """

  with_tool(() => {
    tall_t = "letters T\n###{"\n.#.".repeat(6)} <\n"
    write_file("f.sheet", "ascent 7\ndescent 0\ndigits 6\nletters 1\n# <\n" + tall_t)
    expect run_command("preview f.sheet '{picture.lines()[0]}'") == CommandResult {
      exit_code: 1,
      stdout: picture,
      stderr: "f.sheet: the font lacks {lacking}\n",
    }
  })
}

// Its 1 is wider than its advance.
const slanted_sheet = """
  ascent 4
  descent 0
  digits 3
  letters 0  1    .
          .. ...# .
          .. ..#. .
          .. .#.. .
          ## #... # <

  """

test "a slanted digit may reach past its advance, until a letter is in its way" with scenarios {
  with_tool(() => {
    write_file("f.sheet", slanted_sheet)
    expect run_command("preview f.sheet 11.")
      == CommandResult { stdout: "11.\n...#..#\n..#..#.\n.#..#..\n#..#..# <\n\n" }

    write_file("f.sheet", slanted_sheet + "letters '\n#\n.\n.\n. <")
    expect run_command("build f.sheet")
      == refused("f.sheet:3: digits has to be at least 5, or 1 would run into the ' after it")
  })
}

test "a box keeps clear of a slanted digit, and is in the same place after any digit"
    with scenarios {
  with_tool(() => {
    write_file("f.sheet", slanted_sheet)
    expect run_command("preview f.sheet '1?.'").stdout
      == "1?.\n...#.###..\n..#..#.#..\n.#...#.#..\n#....###.# <\n\n"
    expect run_command("preview f.sheet '0?.'").stdout
      == "0?.\n.....###..\n.....#.#..\n.....#.#..\n##...###.# <\n\n"
  })
}

test "a blank digit that's wider than its advance doesn't lengthen a line" with scenarios {
  with_tool(() => {
    write_file("f.sheet", sheet_of("1") + "digits 2\nletters 9 space\n........ . <")
    expect run_command("preview f.sheet -w 7 '1 91'").stdout == "1 91\n#.....# <\n\n"
    expect run_command("preview f.sheet -w 6 '1 91'").stdout == "1\n# <\n\n91\n..# <\n\n"
    expect run_command("preview f.sheet 19").stdout == "19\n#......... <\n\n"
  })
}

test "a digit that reaches past the line's last letter is drawn whole" with scenarios {
  with_tool(() => {
    write_file("f.sheet", "ascent 3\ndescent 0\ndigits 2\nletters 1 .\n....# .\n..... .\n#.... # <")
    expect run_command("preview f.sheet 1.").stdout == "1.\n....#\n.....\n#.#.. <\n\n"
  })
}
