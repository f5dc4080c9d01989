// Which parts an accented letter is made of.
import unicode
import ./labels

// The accents are named, and go on in order. With none, the letter is a copy of its base.
pub data Recipe { base: Char, accents: List<Text> }

// How a font gets a letter. The more say the artist had in its shape, the earlier it comes here.
pub type Origin = drawn | own_recipe | unicode_recipe

table NamedMark | character: Char {
  grave         | '\u{300}'
  acute         | '\u{301}'
  circumflex    | '\u{302}'
  tilde         | '\u{303}'
  macron        | '\u{304}'
  breve         | '\u{306}'
  dot_above     | '\u{307}'
  diaeresis     | '\u{308}'
  hook_above    | '\u{309}'
  ring          | '\u{30a}'
  double_acute  | '\u{30b}'
  caron         | '\u{30c}'
  horn          | '\u{31b}'
  dot_below     | '\u{323}'
  comma_below   | '\u{326}'
  cedilla       | '\u{327}'
  ogonek        | '\u{328}'
}

fn mark_name(mark: Char) -> Text {
  named = NamedMark.all.first_where(each => each.character == mark) else return labels.code(mark)
  named.name
}

// Gives an accent one name, whether a sheet calls it acute or U+0301.
pub fn accent_name(word: Str) -> Text {
  if word.starts_with("U+") and labels.parse(word) is some(mark) { mark_name(mark) } else { word }
}

fn is_above(mark: Char) -> Bool { mark is '\u{300}'..='\u{314}' }

// An accent above takes the place of the dot. The second of each pair is Cyrillic.
table without_dot(letter: Char) -> Char {
  'i' or '\u{456}' => 'ı'
  'j' or '\u{458}' => 'ȷ'
  else             => letter
}

// A letter's marks, shared between its base and the accents that are put on that.
data Split { in_base: List<Char>, added: List<Char> }

// Every split that leaves the base a mark. The bases with the earliest marks come first.
fn splits(marks: [Char]) -> List<Split> {
  var found: List<Split> = [Split { in_base: [], added: [] }]
  for mark in marks {
    found = found.flat_map(split => [
      Split { ..split, in_base: split.in_base + [mark] },
      Split { ..split, added: split.added + [mark] },
    ])
  }

  found.filter(split => not split.in_base.is_empty())
}

fn with_marks(letter: Char, marks: [Char]) -> Text {
  "{letter}" + marks.map(mark => "{mark}").join("")
}

// The accented letters that NFC never gives, by their NFD. Some duplicate another code, as U+212B
// does Å. NFC leaves the others in parts, as it does the Hebrew U+FB49.
const letters_outside_nfc: Map<Text, List<Char>> = find_letters_outside_nfc()

// NFKC changes any character that NFC does, so just those with this property are searched. They're
// about one code in a hundred.
fn find_letters_outside_nfc() -> Map<Text, List<Char>> {
  ranges = unicode.property_ranges("Changes_When_NFKC_Casefolded") else panic("Unicode defines it")
  var found = Map<Text, List<Char>>()
  for range in ranges.chunks(2) {
    for code in range[0]..=range[1] {
      letter = Char.of(u32(code)) else continue
      parts = unicode.nfd("{letter}")
      if parts.char_count() > 1 and unicode.nfc(parts) != "{letter}" {
        found.get_or_insert(parts, []).push(letter)
      }
    }
  }

  found
}

// Each character that's the letter with the marks `in_base`, in order of code. A whole letter is
// copied only from the one that NFC gives.
fn Split.bases(self, letter: Char) -> List<Char> {
  spelled = with_marks(letter, @in_base)
  var found: List<Char> = if unicode.nfc(spelled).char_list() is [only] { [only] } else { [] }
  if not @added.is_empty() and letters_outside_nfc.get(spelled) is some(others) {
    found.extend(others)
  }

  found.sorted()
}

// A recipe whose base is in the font, and how that base got there.
data Choice { recipe: Recipe, origin: Origin }

// The recipe that Unicode gives, or none if the character has no parts. It starts from the most
// complete letter that the font has, so ớ is made from ơ if there is one, and otherwise from o.
// Among equally complete ones, it takes the one with the earliest Origin, then the earliest marks,
// and then the lowest code. `origin_of` returns none for a letter that the font lacks.
pub fn standard(character: Char, origin_of: fn(Char) -> Origin?) -> Recipe? {
  parts = unicode.nfd("{character}").char_list()
  marks = parts[1..]
  if parts == [character] { return none }

  // A Korean syllable has parts too, but they aren't accents.
  if marks.any(mark => unicode.category(mark) is :other_letter) { return none }

  var choices = List<Choice>()
  for split in splits(marks) {
    for base in split.bases(parts[0]) {
      // Accents on the same side can't change places: ū with a diaeresis is ṻ, and not ǖ.
      is_same_letter = unicode.nfd(with_marks(base, split.added)).char_list() == parts
      if is_same_letter and base != character and origin_of(base) is some(origin) {
        recipe = Recipe { base, accents: split.added.map(mark => mark_name(mark)) }
        choices.push(Choice { recipe, origin })
      }
    }
  }

  if choices.min_by(choice => (choice.recipe.accents.size, Int(choice.origin))) is some(best) {
    return best.recipe
  }

  Recipe {
    base: if marks.any(mark => is_above(mark)) { without_dot(parts[0]) } else { parts[0] },
    accents: marks.map(mark => mark_name(mark)),
  }
}
