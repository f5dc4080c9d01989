// The description that `build` prints or saves.
import server/scenarios { CommandResult, check_all_or_nothing, read_file, run_command, write_file }
import ../main { described, refused, with_tool }

test "build prints the description, or saves it" with scenarios {
  with_tool(() => {
    expect run_command("build font/a.sheet") == CommandResult { stdout: described }
    expect run_command("build font -o font.json") == CommandResult {}
    expect read_file("font.json") == described
  })
}

test "a letter that exceeds the line height is reported, and written whole" with scenarios {
  with_tool(() => {
    write_file(
      "font/b.sheet",
      """
        letters | ! , j
                # # . .
                # . . #
                # . . #
                # . . #
                # # # # <
                # . # #
                # . # .
                # . . .
        """,
    )

    result = run_command("build font")
    expect result.exit_code == 1
    expect result.stderr.lines() == [
      "font/b.sheet:1: ! exceeds the line height: 1 row above",
      "font/b.sheet:1: , exceeds the line height: 1 row below",
      "font/b.sheet:1: | exceeds the line height: 1 row above and 2 rows below",
    ]
    expect result.stdout.contains(`"top":5,"rows":["#","#","#","#","#","#","#","#"]`)
  })
}

test "a sheet that's saved on Windows builds, with its gap, its tuck and its warning"
    with scenarios {
  letters = """
    ascent 3
    descent 0
    gap 2
    tuck 1
    letters T ,
    ##### ..
    ..#.. ..
    ..#.. .# <
    ..... #.

    """

  built = """
    \{"line_height":3,"ascent":3,"descent":0,"glyphs":[
    \{"char":",","code":44,"advance":4,"top":1,"rows":[".#","#."],"kerning":\{"T":-1}},
    \{"char":"T","code":84,"advance":7,"top":3,"rows":["#####","..#..","..#.."],"kerning":\{",":-1}}
    ]}

    """

  with_tool(() => {
    write_file("f.sheet", "\u{feff}" + letters.replace("\n", "\r\n"))
    warning = "f.sheet:5: , exceeds the line height: 1 row below\n"
    expect run_command("build f.sheet")
      == CommandResult { exit_code: 1, stdout: built, stderr: warning }
  })
}

test "a mistake in a sheet leaves the last description alone" with scenarios {
  with_tool(() => {
    write_file("font.json", "old")
    write_file("font/b.sheet", "letters T\n# <")
    expect run_command("build font -o font.json")
      == refused("font/b.sheet:1: T is already in the font, at font/a.sheet:3")
    expect read_file("font.json") == "old"
  })
}

test "whatever fails, the description is the old one or the new one" with scenarios {
  with_tool(() => {
    write_file("font.json", "old")
    check_all_or_nothing("build font -o font.json")
  })
}
