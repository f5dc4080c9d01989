import ./sheets { Sheets }

fn drawn_if(is_in_font: Bool) -> Origin? {
  if is_in_font { :drawn } else { none }
}

fn parts_of(character: Char, in_font: Str = "") -> Text {
  recipe =
    standard(character, letter => drawn_if(in_font.char_list().has(letter))) else return "none"
  "{recipe.base}" + recipe.accents.map(name => " + {name}").join("")
}

test "a recipe comes from Unicode" {
  expect parts_of('é') == "e + acute"
  expect parts_of('Ő') == "O + double_acute"
  expect parts_of('й') == "и + breve"
  expect parts_of('ệ') == "e + dot_below + circumflex"
  expect parts_of('が') == "か + U+3099"
  expect parts_of(each('e', 'ł', 'ß', '한')) == "none"
}

test "an i or a j loses its dot only to an accent above" {
  expect parts_of('í', "iı") == "ı + acute"
  expect parts_of('ї') == "ı + diaeresis"
  expect parts_of('ĵ') == "ȷ + circumflex"
  expect parts_of('į', "iı") == "i + ogonek"
}

test "the most complete letter in the font is the base, but never the letter itself" {
  expect parts_of('ớ', "oớ") == "o + horn + acute"
  expect parts_of('ớ', "oơớ") == "ơ + acute"
  expect parts_of('ệ', "eêẹ") == "ẹ + circumflex"
  expect parts_of('ᾄ', "αᾳᾀ") == "ᾀ + acute"
  expect parts_of('\u{212b}', "AÅ") == "Å"
}

// Every character that Unicode takes apart into a letter and accents, whatever its code.
fn accented_letters() -> List<Char> {
  var letters = List<Char>()
  for code in 0..0x110000 {
    letter = Char.of(u32(code)) else continue
    [_, second, ..] = unicode.nfd("{letter}").char_list() else continue
    if unicode.category(second) != :other_letter { letters.push(letter) }
  }

  letters
}

test "the table of letters outside NFC has just what a search of every code finds" {
  var expected = Map<Text, List<Char>>()
  for code in 0..0x110000 {
    letter = Char.of(u32(code)) else continue
    parts = unicode.nfd("{letter}")
    if parts.char_count() > 1 and unicode.nfc("{letter}") != "{letter}" {
      expected.get_or_insert(parts, []).push(letter)
    }
  }

  expect letters_outside_nfc == expected
}

test "every letter that one more accent would complete is used as the base" {
  for base in accented_letters() {
    for code in 0x300..0x370 {
      mark = Char.of(u32(code)) else continue
      if unicode.nfd("{mark}") != "{mark}" { continue }
      [whole] = unicode.nfc("{base}{mark}").char_list() else continue
      expect parts_of(whole, "{base}") == "{base} + {mark_name(mark)}"
    }
  }
}

// The accents of ǖ and ṻ go on in opposite orders, so ū is no base for ǖ.
test "whichever accented letter the font has, a recipe spells its letter" {
  letters = accented_letters()
  for whole in letters {
    parts = unicode.nfd("{whole}")
    for other in letters {
      recipe = standard(whole, letter => drawn_if(letter == other)) else panic("no recipe")
      if recipe.base != other { continue }
      marks = recipe.accents.filter_map(
        name => NamedMark.from_name(name)?.character else labels.parse(name)
      )
      expect unicode.nfd("{other}" + marks.map(mark => "{mark}").join("")) == parts
    }
  }
}

// The ways for a sheet to give a letter, from the best base to the worst.
table Given  | statement: Str {
  by_drawing | "letters ?\n# <\n"
  by_recipe  | "compose ? = x\n"
  by_unicode | "compose ?\n"
}

// A letter that more accents would complete. `positions` says which of the whole's parts it has.
data Candidate { letter: Char, positions: List<Int> }

fn candidates_for(whole: Char, letters: [(Char, List<Char>)]) -> List<Candidate> {
  parts = unicode.nfd("{whole}").char_list()
  letters.filter_map(((letter, own)) => {
    if own.size >= parts.size or own[0] != parts[0] { return none }
    var rest = copy parts
    for part in own { _ = rest.remove(try rest.find(part)) }
    added = rest.map(part => "{part}").join("")
    if unicode.nfc("{letter}{added}") != unicode.nfc("{whole}") { return none }
    Candidate { letter, positions: own.filter_map(part => parts.find(part)) }
  })
}

test "a base is chosen by its completeness, how it's given, Unicode's order and its code" {
  letters = accented_letters().map(letter => (letter, unicode.nfd("{letter}").char_list()))
  for (whole, parts) in letters {
    if parts.size < 3 { continue }
    candidates = candidates_for(whole, letters)

    // Each digit of `mix` says how one candidate is given, or that it's left out.
    for mix in 1..4.pow(candidates.size) {
      var text = "compose {whole}\n", present = List<(Candidate, Given)>()
      for at, candidate in candidates {
        given = Given.all.get(mix / 4.pow(at) % 4 - 1) else continue
        text.add(given.statement.replace("?", "{candidate.letter}"))
        present.push((candidate, given))
      }

      var source = Sheets()
      source.read("s", text)
      best = present.min_by(
        ((each, given)) => (-each.positions.size, Int(given), each.positions, each.letter)
      )
      expect source.recipe_for(whole)?.base == best?.0.letter
    }
  }
}

test "a whole letter is copied only from the code that NFC gives it" {
  for _, codes in accented_letters().group_by(letter => unicode.nfd("{letter}")) {
    for whole in codes {
      for other in codes {
        is_copy = other != whole and unicode.nfc("{whole}") == "{other}"
        expect parts_of(whole, "{other}") == if is_copy { "{other}" } else { parts_of(whole) }
      }
    }
  }
}

test "an accent has one name" {
  expect accent_name(each("acute", "U+0301", "U+301")) == "acute"
  expect accent_name("U+030f") == "U+030F"
  expect accent_name("stroke") == "stroke"
}
