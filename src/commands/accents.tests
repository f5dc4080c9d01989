// Composing letters: an accent that can't be seen, and the choice of a base.
import server/scenarios { CommandResult, run_command, write_file }
import ../main { refused, with_tool }

test "a stroke that's hidden by its letter is reported, and the letter is still written"
    with scenarios {
  with_tool(() => {
    letters = "ascent 3\ndescent 0\nletters l\n##\nM#\n## <\n"
    write_file("f.sheet", letters + "accents middle stroke\n*#\ncompose ł = l + stroke\n")
    warning = "f.sheet:9: in ł, the accent stroke adds no ink\n"
    picture = "lł\n##.##\n##.##\n##.## <\n\n"
    expect run_command("preview f.sheet lł")
      == CommandResult { exit_code: 1, stdout: picture, stderr: warning }

    built = run_command("build f.sheet")
    expect built.exit_code == 1 and built.stderr == warning
    expect built.stdout.contains(
      `"char":"ł","code":322,"advance":3,"top":3,"rows":["##","##","##"]`
    )
  })
}

// An e, and the accents for ê and ệ. `flat` is a circumflex that takes less room.
const vietnamese = """
  ascent 6
  descent 2
  letters e
  .t.
  ###
  ##.
  .B# <
  accents top circumflex flat
  .#. ...
  #.# ...
  ... ###
  .+. .+.
  accents bottom dot_below
  +
  .
  #

  """

const squat_e = "letters ê\n.#.\n#.#\n...\n###\n##.\n.B# <\n"

test "ệ is the drawn ê with a dot below, though the font has ẹ too" with scenarios {
  with_tool(() => {
    write_file("f.sheet", vietnamese + squat_e + "compose ẹ ệ\n")
    picture = """
      êệ
      .#...#.
      #.#.#.#
      .......
      ###.###
      ##..##.
      .##..## <
      .......
      .....#.


      """

    expect run_command("preview f.sheet êệ") == CommandResult { stdout: picture }
  })
}

test "ệ is made from an ê that has the sheet's own recipe" with scenarios {
  with_tool(() => {
    write_file("f.sheet", vietnamese + "compose ê = e + flat\ncompose ẹ ệ\n")
    picture = """
      êệ
      .......
      ###.###
      .......
      ###.###
      ##..##.
      .##..## <
      .......
      .....#.


      """

    expect run_command("preview f.sheet êệ") == CommandResult { stdout: picture }
  })
}

test "a drawn ê that lacks the anchor is a mistake, and ẹ doesn't stand in for it" with scenarios {
  with_tool(() => {
    write_file("f.sheet", "compose ẹ ệ\n" + vietnamese + squat_e.replace("B", "#"))
    expect run_command("build f.sheet")
      == refused("f.sheet:1: can't compose ệ: it needs a free bottom anchor on ê")
  })
}

// From the best base to the worst.
type Base = drawn | own_recipe | from_unicode | absent

// Only a letter that's made by Unicode's recipe has an anchor left.
fn Base.statement(self, letter: Char) -> Text {
  match self {
    :drawn => "letters {letter}\n# <\n"
    :own_recipe => "compose {letter} = x\n"
    :from_unicode => "compose {letter}\n"
    :absent => ""
  }
}

test "however ê and ẹ are given, missing and build choose the same base for ệ" with scenarios {
  (with_circumflex, with_dot) = (each(Base.all), each(Base.all))
  obstacle: Text? = if min(Int(with_circumflex), Int(with_dot)) >= Int(Base.from_unicode) {
    none
  } else if Int(with_circumflex) < Int(with_dot) {
    "it needs a free bottom anchor on ê"
  } else {
    "it needs a free top anchor on ẹ"
  }

  with_tool(() => {
    bases = with_circumflex.statement('ê') + with_dot.statement('ẹ')
    write_file("f/a.sheet", vietnamese.replace("ascent 6", "ascent 7") + "letters x\n# <\n" + bases)
    write_file("vi.txt", "ệ")
    listing = run_command("missing f vi.txt").stdout
    write_file("f/b.sheet", "compose ệ")
    built = run_command("build f -o f.json")
    if obstacle is some(reason) {
      expect listing.ends_with("line 1  to compose it, {reason}\n")
      expect built == refused("f/b.sheet:1: can't compose ệ: {reason}")
    } else {
      expect listing.ends_with("line 1  compose ệ\n") and built == CommandResult {}
    }
  })
}

const shin_accents = "accents top U+05C1\n*\naccents middle U+05BC\n*\n"

test "a shin with two marks starts from the drawn shin with a dagesh" with scenarios {
  built = """
    \{"line_height":2,"ascent":2,"descent":0,"glyphs":[
    \{"char":"\u{5e9}","code":1513,"advance":2,"top":1,"rows":["#"],"kerning":\{}},
    \{"char":"\u{fb2c}","code":64300,"advance":5,"top":2,"rows":["#...","#..#"],"kerning":\{}},
    \{"char":"\u{fb49}","code":64329,"advance":5,"top":1,"rows":["#..#"],"kerning":\{}}
    ]}

    """

  with_tool(() => {
    letters = "ascent 2\ndescent 0\nletters U+05E9 U+FB49\nt. t...\n#m #..# <\n"
    write_file("f.sheet", letters + shin_accents + "compose U+FB2C\n")
    expect run_command("build f.sheet") == CommandResult { stdout: built }
  })
}

test "missing doesn't ask for a plain shin if the font has one with a dagesh" with scenarios {
  listing = "a.txt: 1 character is missing\n  U+FB2C  \u{fb2c}  1 use  line 1  compose \u{fb2c}\n"
  with_tool(() => {
    write_file("f.sheet", "ascent 2\ndescent 0\nletters U+FB49\nt...\n#..# <\n" + shin_accents)
    write_file("a.txt", "\u{fb2c}\n")
    expect run_command("missing f.sheet a.txt") == CommandResult { exit_code: 1, stdout: listing }
  })
}

test "a base may be drawn at its duplicate code, and the lower of two codes wins" with scenarios {
  with_tool(() => {
    latin = "ascent 4\ndescent 0\nletters A U+212B\n... .t.\n.t. .#.\n.#. ###\n#.# #.# <\n"
    write_file("f.sheet", latin + "accents top acute\n*\ncompose U+01FA\n")
    expect run_command("preview f.sheet Ǻ")
      == CommandResult { stdout: "Ǻ\n.#.\n.#.\n###\n#.# <\n\n" }

    greek = "ascent 3\ndescent 1\nletters U+03AC U+1F71\n.# #..\n.. ...\n## ### <\nb. b..\n"
    write_file("f.sheet", greek + "accents bottom U+0345\n*\ncompose U+1FB4\n")
    expect run_command("preview f.sheet ᾴ") == CommandResult { stdout: "ᾴ\n.#\n..\n## <\n#.\n\n" }
  })
}
