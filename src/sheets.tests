import ./drawing { Point }
import ./shapes { drawn }

fn read_sheet(text: Str) -> Sheets {
  var sheets = Sheets {}
  sheets.read("s", text)
  sheets
}

fn problems_in(text: Str) -> List<Text> { read_sheet(text).problems.map(each => each.text()) }

test "letters are cut out and stood on the baseline" {
  sheets = read_sheet("""
    // A comment.
    ascent 3
    letters L   j  space #
            #.. .# ..    #
            // A comment doesn't end a strip.
            ### .# ..    # <
            ... #. ..    .
    descent 1
    """)

  expect sheets.problems.is_empty()
  expect sheets.letters.keys() == ['L', 'j', ' ', '#']
  expect sheets.letters['L'] == Placed { value: drawn("#.. ###"), place: "s:3" }
  expect sheets.letters['j'].value == drawn(".# .# #.", bottom: -1)
  expect sheets.letters[' '].value == drawn("..")
  expect (sheets.settings[:ascent].value, sheets.settings[:descent].value) == (3, 1)
}

test "tabs and Windows line endings are accepted" {
  expect read_sheet("letters\ta\tb\r\n\t#\t##\t<\r\n").letters['b'].value == drawn("##")
}

test "a strip's mistakes are reported where they are" {
  expect problems_in("letters a\n#") == ["s:1: no baseline: put < after the row that stands on it"]
  expect problems_in("letters a\n# <\n# <") == ["s:3: this strip already has a baseline"]
  expect problems_in("letters a b\n# #\n## <")
    == ["s:3: expected 2 drawings in this row, but found 1"]
  expect problems_in("letters a\n<") == ["s:2: expected 1 drawing in this row, but found 0"]
  expect problems_in("letters a b\n# #\n# ## <")
    == ["s:3: b is 2 wide in this row, but 1 in its first"]
  expect problems_in("letters a\n#█ <") == ["s:2: █ isn't a dot, a hash, an anchor or a pin"]
  expect problems_in("letters\n# <") == ["s:1: expected a name for each drawing"]
  expect problems_in("letters a") == ["s:1: expected rows of dots and hashes on the next lines"]
  expect problems_in("letters a\n# <\n\n#\n#")
    == ["s:4: this row has no heading: a strip can't have a blank line in it"]
}

test "a label names one new character" {
  expect problems_in("letters ab\n# <")
    == [`s:1: "ab" isn't one character, a code such as U+00A0, or "space"`]
  expect problems_in("letters a\n# <\nletters U+61\n# <")
    == ["s:3: a is already in the font, at s:1"]
}

test "a setting is checked, and may be repeated but not changed" {
  expect problems_in(each("gap 0", "gap 1001", "gap", "gap x", "gap 1 2"))
    == ["s:1: gap takes one number, from 1 to 1000"]
  expect problems_in("gap 2\ngap 2\ngap 3") == ["s:3: gap is already 2, at s:1"]
}

test "digits is checked like any other setting" {
  expect problems_in(each("digits 0", "digits 1001", "digits", "digits x", "digits 4 5"))
    == ["s:1: digits takes one number, from 1 to 1000"]
  expect problems_in(each("digits 1", "digits 1000\ndigits 1000")).is_empty()
}

test "every faulty statement is reported" {
  expect problems_in("gap 1\nasent 5\n\nleters a\n# <\ntuck -1") == [
    `s:2: unknown statement "asent"`,
    `s:4: unknown statement "leters"`,
    "s:6: tuck takes one number, from 0 to 1000",
  ]
}

test "anchors and pins can be on blank cells or on ink" {
  sheets = read_sheet("""
    letters c
            t.
            ##
            #B <

    accents bottom hook tail
                   +.   .*
                   #b   #.
    """)

  letter = sheets.letters['c'].value
  expect letter.ink == drawn("## ##").ink
  expect letter.anchors
    == Map.of_pairs([(Anchor.top, Point { x: 0, y: 2 }), (Anchor.bottom, Point { x: 1, y: 0 })])

  hook = sheets.accents["hook"].value
  expect (hook.anchor, hook.pin) == (Anchor.bottom, Point { x: 0, y: 0 })
  expect hook.drawing.ink == drawn("#.", bottom: -1).ink
  expect hook.drawing.anchors[:bottom] == Point { x: 1, y: -1 }
  expect sheets.accents["tail"].value.drawing.ink == drawn(".# #.", bottom: -1).ink
}

test "an accent has one pin and a letter has none, and no anchor is marked twice" {
  expect problems_in("accents top dot\n#") == ["s:1: dot has no pin: mark one with + or *"]
  expect problems_in("accents top dot\n*\n+") == ["s:3: dot has two pins"]
  expect problems_in("letters a\n* <") == ["s:1: a has a pin, but isn't an accent"]
  expect problems_in("letters a\ntT <") == ["s:2: a has two top anchors"]
  expect problems_in("accents top dot dot\n* *") == ["s:1: the accent dot is already drawn, at s:1"]
  expect problems_in(each("accents", "accents dot\n*")) == [
    "s:1: expected the accents' anchor first, which is one of top, bottom, left, right, middle, ogonek",
  ]
}

const stray_return = "a line has to end with LF or CR LF, and not with CR alone"

test "a comment that ends with CR alone doesn't hide the letters after it" {
  expect problems_in("// Greek\rletters π\r###\r#.# <\r") == ["s:1: {stray_return}"]
}

// Converting a Windows file to Windows line endings again doubles its CRs.
table Ending | text: Str {
  unix       | "\n"
  windows    | "\r\n"
  doubled    | "\r\r\n"
  old_mac    | "\r"
}

test "whatever its lines end with, a sheet is read whole or refused" (endings: [Ending; 7]) {
  lines = ["sample a b", "gap 2", "// Letters", "letters a", "// Top", "#.", "## <", "compose á"]
  var text = ""
  for at, ending in endings { text.add(lines[at] + ending.text) }
  text.add(lines[7])

  if endings.find(:old_mac) is some(at) {
    expect problems_in(text) == ["s:{at + 1}: {stray_return}"]
  } else {
    expect problems_in(text).is_empty()
    expect read_sheet(text) == read_sheet(lines.join("\n"))
  }
}
