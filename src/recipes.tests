fn parts_of(character: Char, in_font: Str = "") -> Text {
  recipe = standard(character, letter => in_font.char_list().has(letter)) else return "none"
  "{recipe.base}" + recipe.accents.map(name => " + {name}").join("")
}

test "a recipe comes from Unicode" {
  expect parts_of('é') == "e + acute"
  expect parts_of('Ő') == "O + double_acute"
  expect parts_of('й') == "и + breve"
  expect parts_of('ệ') == "e + dot_below + circumflex"
  expect parts_of('が') == "か + U+3099"
  expect parts_of(each('e', 'ł', 'ß', '한')) == "none"
}

test "an i or a j loses its dot only to an accent above" {
  expect parts_of('í', "iı") == "ı + acute"
  expect parts_of('ї') == "ı + diaeresis"
  expect parts_of('ĵ') == "ȷ + circumflex"
  expect parts_of('į', "iı") == "i + ogonek"
}

test "the most complete letter in the font is the base, but never the letter itself" {
  expect parts_of('ớ', "oớ") == "o + horn + acute"
  expect parts_of('ớ', "oơớ") == "ơ + acute"
  expect parts_of('\u{212b}', "AÅ") == "Å"
}

test "an accent has one name" {
  expect accent_name(each("acute", "U+0301", "U+301")) == "acute"
  expect accent_name("U+030f") == "U+030F"
  expect accent_name("stroke") == "stroke"
}
