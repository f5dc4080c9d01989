// Random fonts, as a game, an engine, the preview and a slow model each see them.
import io
import server/scenarios { CommandResult, read_file, read_file_bytes, run_command, write_file }
import ../engine
import ../main { with_tool }
import ../model { Design, Model }
import ../screens { previewed, touches }

// A letter of three columns and six rows. It has a row above the line and a row below it.
type Block = [[Bool; 3]; 6]
type Letter = a | b | c | acute_a

fn block_sheet(blocks: [Block; 3]) -> Text {
  var text =
    "ascent 3\ndescent 1\ncompose á\naccents top acute\n.#\n+.\nletters a b c\nt.. ... ...\n"
  for row in 0..6 {
    for block in blocks {
      text.add(block[row].map(on => if on { "#" } else { "." }).join("") + " ")
    }

    text.add(if row == 3 { "<\n" } else { "\n" })
  }

  text
}

// This draws from the description as README.md tells a game to, and so checks what leaves the
// program.
test "a game gets every pixel, no letters that touch, and what the preview showed" (
  blocks: [Block; 3],
  word: [Letter; 5],
) with scenarios {
  with_tool(() => {
    write_file("random.sheet", block_sheet(blocks))
    built = run_command("build random.sheet")
    game = screens.load(built.stdout)
    entries = game.glyphs
    expect entries.map(entry => entry.char) == ["a", "b", "c", "á"]

    for at, entry in entries {
      block = blocks[at % 3]
      is_accented = at == 3
      pixels = block.sum(row => row.count(on => on)) + if is_accented { 1 } else { 0 }
      expect entry.ink().size == pixels
      is_too_tall = is_accented or block[0].has(true) or block[5].has(true)
      expect built.stderr.contains("{entry.char} exceeds") == is_too_tall
    }

    text = word.map(letter => entries[Int(letter)].char).join("")
    expect previewed(run_command("preview random.sheet {text}")) == game.draw_apart(text)
  })
}

type LetterIndex = Int where 0 <= it < 5

fn has_crowded_digits(result: CommandResult) -> Bool {
  result.exit_code == 2
    and result.stdout == ""
    and result.stderr.contains("digits has to be at least")
}

test "a font of any widths, settings and stacks of accents agrees with a slow model" (
  design: Design,
  word: [LetterIndex; 6],
) with scenarios {
  expected = Model(design)
  with_tool(() => {
    write_file("s", expected.sheet)
    built = run_command("build s -o font.json")
    if expected.is_refused() {
      expect has_crowded_digits(built) and read_file("font.json") is none
      return
    }

    expect built.stderr.lines().map(line => "{line}").sorted() == expected.warnings.sorted()
    expect built.exit_code == if expected.warnings.is_empty() { 0 } else { 1 }

    game = screens.load(read_file("font.json") else "")
    expect (game.ascent, game.descent) == (expected.ascent, expected.descent)
    expect game.line_height == expected.ascent + expected.descent
    expect game.glyphs.map(entry => entry.char) == model.names
    for at, letter in expected.letters {
      entry = game.glyphs[at]
      expect entry.code == model.codes[at] and entry.advance == expected.advance(at)
      expect entry.ink() == letter.ink
      var kerning = Map<Text, Int>()
      for next in 0..expected.letters.size {
        amount = expected.kerning(at, next)
        if amount != 0 { kerning[model.names[next]] = amount }
      }

      expect entry.kerning == kerning
    }

    text = word.map(index => model.names[index]).join("")
    shown = run_command("preview s {text}")
    expect (shown.stderr, shown.exit_code) == (built.stderr, built.exit_code)
    expect previewed(shown) == game.draw_apart(text)
  })
}

// How many pixels a page has beyond the least that its font needs.
type Slack = Int where 0 <= it <= 8

test "an engine draws any exported font as the preview and a slow model do" (
  design: Design,
  slack: Slack?,
  word: [LetterIndex; 6],
) with scenarios {
  expected = Model(design)
  sides = expected.letters.filter_map(letter => {
    rows = letter.ink.map(cell => cell.1)
    max(letter.width, (try rows.max()) - (try rows.min()) + 1)
  })

  least = max(4, 2 + (sides.max() else 0))
  size: Text = if slack is some(extra) { "--size {least + extra}" } else { "" }
  with_tool(() => {
    write_file("s", expected.sheet)
    expect run_command("export s --size {least - 1}").exit_code == 2
    exported = run_command("export s -o game {size}")
    if expected.is_refused() {
      expect has_crowded_digits(exported) and not io.exists("game")
      return
    }

    fnt = read_file("game/font.fnt") else ""
    expect run_command("export s {size}") == CommandResult { ..exported, stdout: fnt }

    game = engine.load(fnt, file => read_file_bytes("game/{file}") else [])
    expect game.is_tidy()
    expect game.common["lineHeight"] == expected.ascent + expected.descent
    for at, letter in expected.letters {
      expect game.draw(model.names[at]) == letter.ink
      expect game.chars[model.codes[at]]["xadvance"] == expected.advance(at)
      for next, code in model.codes {
        amount = expected.kerning(at, next)
        expect game.kernings.get((model.codes[at], code)) == if amount == 0 { none } else { amount }
      }
    }

    text = word.map(index => model.names[index]).join("")
    shown = run_command("preview s {text}")
    expect exported == CommandResult { ..shown, stdout: "" }
    expect game.draw(text) == previewed(shown)
  })
}

// In the words, none stands for a digit that the font lacks.
test "swapping one digit for another changes no pixel of a preview but its own" (
  design: Design,
  words: [[LetterIndex?; 3]; 2],
) with scenarios {
  expected = Model(Design { ..design, spare: design.spare else 1 })
  if expected.is_refused() { return }
  texts = words.map(word => word.map(index => index.map(at => model.names[at]) else "7").join(""))
  with_tool(() => {
    write_file("s", expected.sheet + "letters 1\n. <")
    around = previewed(run_command("preview s '{texts.join("1")}'"))
    var pens = Set<Int>()
    for digit in 1..=3 {
      screen = previewed(run_command("preview s '{texts.join(model.names[digit])}'"))
      own = screen.filter(p => not around.has(p))
      expect screen.size == around.size + own.size
      expect not touches(own, around)
      expect own.map(p => (p.0 - own[0].0, p.1)) == expected.letters[digit].ink
      if own.first() is some(leftmost) { pens.add(leftmost.0) }
    }

    expect pens.size <= 1
  })
}
