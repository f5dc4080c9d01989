// The pictures that `preview` draws.
import server/scenarios { CommandResult, run_command, write_file }
import ../main { refused, with_tool }

test "preview draws the sentences that it's given, or else the font's samples" with scenarios {
  with_tool(() => {
    picture = """
      T.T
      ###.###
      .#...#.
      .#...#.
      .#.#.#. <
      .......


      """

    expect run_command("preview font T.T") == CommandResult { stdout: picture }
    expect run_command("preview font")
      == refused("font: this font has no samples, so give a sentence")
    write_file("font/b.sheet", "sample T.T\nsample T.T")
    expect run_command("preview font") == CommandResult { stdout: picture + picture }
    expect run_command("preview font -b T.T").stdout == "T.T\n▀█▀ ▀█▀\n █ ▄ █ \n       \n\n"
  })
}

fn captions(arguments: Str) -> List<Text> {
  lines = run_command("preview font {arguments}").stdout.lines()
  lines.filter(line => line.contains("T")).map(line => "{line}")
}

test "preview breaks lines at spaces, and never inside a word" with scenarios {
  with_tool(() => {
    expect captions("-w 9 'T T T'") == ["T T", "T"]
    expect captions("-w 8 'T T T'") == ["T", "T", "T"]
    expect captions("-w 1 ' TTT T. '") == [" TTT", "T. "]
    expect captions("'T\tT\nTT' ''") == ["T T", "TT"]
    expect run_command("preview font -w 0 T").exit_code == 2
  })
}

test "a sample's run of spaces counts as one, and its lines break like a sentence's"
    with scenarios {
  with_tool(() => {
    letters = "ascent 2\ndescent 0\nletters l space\n# .\n# . <\n"
    write_file("f/a.sheet", letters + "\nsample l    l llll\n")
    for other in [".b.sheet", "old/c.sheet", "notes.txt"] { write_file("f/{other}", "junk\n") }
    picture = "l l\n#...#\n#...# <\n\nllll\n#.#.#.#\n#.#.#.# <\n\n"
    expect run_command("preview f --width 5") == CommandResult { stdout: picture }
  })
}

test "preview shows a tall letter whole, and a box for a missing one" with scenarios {
  with_tool(() => {
    write_file("font/b.sheet", "letters |\n#\n#\n#\n#\n# <\n#\n#")
    result = run_command("preview font '|?'")
    expect result.stdout == "|?\n#....\n#.###\n#.#.#\n#.#.#\n#.### <\n#....\n#....\n\n"
    expect result.exit_code == 1
    expect result.stderr.lines() == [
      "font/b.sheet:1: | exceeds the line height: 1 row above and 1 row below",
      "font: the font lacks ?",
    ]
  })
}

test "preview draws the box for a missing letter in blocks too" with scenarios {
  with_tool(() => {
    write_file("f.sheet", "ascent 3\ndescent 0\nletters T\n###\n.#.\n.#. <\n")
    expect run_command("preview f.sheet --blocks 'T?'") == CommandResult {
      exit_code: 1,
      stdout: "T?\n▀█▀ █▀█\n ▀  ▀▀▀\n\n",
      stderr: "f.sheet: the font lacks ?\n",
    }
  })
}
