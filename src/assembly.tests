import ./drawing { Anchor }
import ./font { Font }

const sheet = """
  ascent 6
  descent 2
  letters e   ı l   x
          .t. t .#. ...
          ### # .M. #.#
          ##. # .#. .#.
          .B# # .#. #.# <

  accents top acute circumflex U+0308
              ...   ..t        ...
              ..#   .#.        ...
              .#.   #.#        #.#
              .+.   .+.        .+.

  accents bottom cedilla blot
                 .+      *
                 ##      #

  accents middle stroke
                 #*#

  """

fn compiled(extra: Str) -> Font {
  var source = Sheets()
  source.read("base", sheet)
  source.read("s", extra)
  font.compile("font", source)
}

fn picture(extra: Str, character: Char) -> Text {
  compiled(extra).glyphs[character].value.rows().join(" ")
}

fn problems_in(extra: Str) -> List<Text> {
  built = compiled(extra) catch rejected { return rejected.problems.map(each => each.text()) }
  built.warnings().map(each => "warning: {each.text()}")
}

test "letters are assembled by Unicode's recipes" {
  expect picture("compose é ï ȩ", 'é') == "..# .#. ... ### ##. .##"
  expect picture("compose é ï ȩ", 'ï') == "#.# ... .#. .#. .#."
  expect picture("compose é ï ȩ", 'ȩ') == "### ##. .## ##."
  expect problems_in("compose é ï ȩ").is_empty()
}

test "a sheet's own recipe is followed" {
  expect picture("compose ł = l + stroke", 'ł') == ".#. ### .#. .#."
  expect picture("compose é = e + U+0302", 'é') == ".#. #.# ... ### ##. .##"
  expect picture("compose + = x", '+') == "#.# .#. #.#"
}

test "a base may be composed, before or after it's used" {
  cyrillic = each("compose ё\ncompose U+0435 = e", "compose U+0435 = e\ncompose ё")
  expect picture(cyrillic, 'ё') == "#.# ... ### ##. .##"
}

test "a letter with two accents starts from the drawn letter that has one of them" {
  squat = "letters ê\n###\n...\n##.\n#B# <\n\naccents bottom dot_below\n+\n#\n\ncompose ệ"
  expect picture(squat, 'ệ') == "### ... ##. ### .#."
}

test "a stack of accents that's too tall is reported, and kept whole" {
  request = each("compose ế", "compose ế ê")
  expect picture(request, 'ế') == "...# ..#. .... .#.. #.#. .... ###. ##.. .##."
  expect problems_in(request) == ["warning: s:1: ế exceeds the line height: 3 rows above"]
}

test "an accent that lands on ink is reported, unless it's a stroke" {
  expect problems_in("compose ẹ = e + blot\ncompose ł = l + stroke")
    == ["warning: s:1: in ẹ, the accent blot overlaps other ink"]
}

test "an accent that has no ink is reported" {
  expect problems_in("compose è\naccents top grave\n..\n+.")
    == ["warning: s:1: in è, the accent grave adds no ink"]
}

// A row of three cells. Bit 0 of `ink` is the first, and `mark` has the middle one's two symbols.
fn row_of(ink: Int, mark: Str) -> Text {
  "{Char(".#"[ink % 2])}{Char(mark[ink / 2 % 2])}{Char(".#"[ink / 4])}"
}

// Every letter of three cells is tried with every two such accents, which all lie on those cells.
test "an accent is reported if it adds nothing to the letter so far, and never twice" {
  anchor = each(Anchor.all)
  marks = "{anchor.mark}{anchor.mark.upper_ascii()}"
  for mix in 0..512 {
    (base, first, second) = (mix % 8, mix / 8 % 8, mix / 64)
    var expected = List<Text>()
    for (name, ink, below) in [("one", first, base), ("two", second, base | first)] {
      subject = "warning: s:1: in a, the accent {name}"
      if (ink & below) != 0 and anchor != :middle {
        expected.push("{subject} overlaps other ink")
      } else if (ink | below) == below {
        expected.push("{subject} adds no ink")
      }
    }

    // The first accent's anchor is above its pin, so the second's pin is above its ink.
    text = """
      compose a = b + one + two
      letters b
      {row_of(base, marks)} <
      accents {anchor.name} one two
      .{anchor.mark}. .+.
      {row_of(first, "+*")} {row_of(second, ".#")}
      """

    expect problems_in(text) == expected
  }
}

test "each letter that can't be composed is reported" {
  expect problems_in("compose ß ě ẍ á") == [
    "s:1: can't compose ß: Unicode gives it no parts, so draw it or give a recipe",
    "s:1: can't compose ě: it needs the accent caron",
    "s:1: can't compose ẍ: it needs a free top anchor on x",
    "s:1: can't compose á: it needs the letter a",
  ]

  expect problems_in("compose a = b\ncompose b = a + acute") == [
    "s:1: can't compose a: it needs the letter b, which can't be composed",
    "s:2: can't compose b: it needs the letter a, which can't be composed",
  ]
}

test "a request is well formed, and names a new character" {
  expect problems_in(each("compose", "compose a =", "compose a = e +", "compose a = e - acute"))
    == [`s:1: expected letters, as in "compose é ñ", or a recipe, as in "compose ł = l + stroke"`]
  expect problems_in("compose e = x") == ["s:1: e is already in the font, at base:3"]
  expect problems_in("compose é\nletters é\n# <") == ["s:2: é is already in the font, at s:1"]
}
