import ./sheets { Sheets }

test "NFC is advised for just the accents of Latin, Greek, Cyrillic, Arabic and kana" {
  characters = List.filled_by(0x20000, code => code).filter_map(code => Char.of(u32(code)))

  // The general accents count even where no letter has them.
  var accents = Set.of(characters.filter(character => 0x300 <= Int(character) < 0x370))
  for letter in characters {
    if unicode.script(letter) is :latin | :greek | :cyrillic | :arabic | :hiragana | :katakana {
      accents.extend(unicode.nfd("{letter}").char_list()[1..])
    }
  }

  var source = Sheets()
  source.read("s", "ascent 1\ndescent 0")
  empty = font.compile("s", source)
  advised = characters.filter(character => advice(empty, character).contains("NFC"))
  expect advised.map(mark => labels.code(mark))
    == accents.keys().sorted().map(mark => labels.code(mark))
}
