// Reads the statements in a font's sheets. README.md describes them.
import ./drawing { Accent, Anchor, Drawing }
import ./labels
import ./problem { Problem }
import ./recipes { Origin, Recipe }
import ./spacing { Pixels, max_pixels }
import ./strip { Line }

pub table Setting | least: Int {
  ascent          | 1
  descent         | 0
  gap             | 1
  tuck            | 0
  digits          | 1
}

fn Setting.parse(self, words: [Text]) -> Pixels? {
  [word] = words else return none
  value = try Pixels.of(try word.to_int())
  if value >= @least { value } else { none }
}

type Keyword = letters | accents | compose | sample | setting(Setting)

fn Keyword.parse(word: Str) -> Keyword? {
  match word {
    "letters" => :letters
    "accents" => :accents
    "compose" => :compose
    "sample" => :sample
    else => :setting(try Setting.from_name(word))
  }
}

pub fn is_statement_or_comment(line: Str) -> Bool {
  line.words().first() is some(word) and (word.starts_with("//") or Keyword.parse(word) is not none)
}

// A value, and where in the sheets it was given.
pub data Placed<T> { value: T, place: Text }

// All that the sheets say. `requests` has the letters to compose, with none where Unicode's recipe
// is wanted. A statement that has a mistake adds to `problems`.
pub type Sheets {
  pub readonly settings: Map<Setting, Placed<Pixels>> = Map(),
  pub readonly letters: Map<Char, Placed<Drawing>> = Map(),
  pub readonly accents: Map<Text, Placed<Accent>> = Map(),
  pub readonly requests: Map<Char, Placed<Recipe?>> = Map(),
  pub readonly samples: List<Text> = [],
  pub readonly problems: List<Problem> = [],
}
  // A letter that's drawn is never replaced by a composed one.
  claim every character, _ in @requests { not @letters.has(character) }

pub fn Sheets.new() -> Sheets { Sheets {} }

pub fn Sheets.read(edit self, file: Str, text: Str) {
  // A line that ends with CR alone runs on into the next, so a comment or a sample would hide that.
  if text.lines().find_where(line => line.trim().has('\r')) is some(index) {
    message = "a line has to end with LF or CR LF, and not with CR alone"
    @problems.push(Problem { place: "{file}:{index + 1}", message })
    return
  }

  for statement in statements(file, text) {
    @apply(statement) catch problem { @problems.push(problem) }
  }
}

// Whether the character is drawn, or is to be composed.
pub fn Sheets.has(self, character: Char) -> Bool { @place_of(character) is not none }

// How to compose a requested character: by the sheet's own recipe, or else by Unicode's.
pub fn Sheets.recipe_for(self, character: Char) -> Recipe? {
  claim if @requests.get(character)?.value is some(own) { result == own }

  request = try @requests.get(character)
  request.value else recipes.standard(character, base => @origin_of(base))
}

// Returns none if the character is neither drawn nor to be composed.
pub fn Sheets.origin_of(self, character: Char) -> Origin? {
  if @letters.has(character) { return :drawn }
  request = try @requests.get(character)
  if request.value is none { :unicode_recipe } else { :own_recipe }
}

fn Sheets.place_of(self, character: Char) -> Text? {
  @letters.get(character)?.place else @requests.get(character)?.place
}

// A line, and the rows of drawings below it.
data Statement { heading: Line, rows: List<Line> = [] }

// A statement runs until a blank line or the next keyword.
fn statements(file: Str, text: Str) -> List<Statement> {
  var found = List<Statement>(), is_open = false
  for index, source in text.lines() {
    line = Line { place: "{file}:{index + 1}", words: source.words().map(word => "{word}") }
    if line.words.is_empty() {
      is_open = false
    } else if line.words[0].starts_with("//") {
      continue
    } else if is_open and Keyword.parse(line.words[0]) is none {
      found[found.size - 1].rows.push(line)
    } else {
      found.push(Statement { heading: line })
      is_open = true
    }
  }

  found
}

fn Sheets.apply(edit self, statement: Statement) {
  heading = statement.heading
  keyword = Keyword.parse(heading.words[0]) else fail unknown_statement(heading)
  match keyword {
    :letters => return @add_letters(heading, statement.rows)
    :accents => return @add_accents(heading, statement.rows)
    :compose => @add_requests(heading)
    :sample => @add_sample(heading)
    :setting(setting) => @set(setting, heading)
  }

  if statement.rows.first() is some(stray) { fail unknown_statement(stray) }
}

fn unknown_statement(line: Line) -> Problem {
  if line.words[0].starts_with(".") or line.words[0].starts_with("#") {
    line.problem("this row has no heading: a strip can't have a blank line in it")
  } else {
    line.problem("unknown statement \"{line.words[0]}\"")
  }
}

// Several sheets may give a setting, as long as they agree.
fn Sheets.set(edit self, setting: Setting, line: Line) {
  value = setting.parse(line.words[1..])
    else fail line.problem("{setting.name} takes one number, from {setting.least} to {max_pixels}")
  earlier = @settings.get_or_insert(setting, Placed { value, place: line.place })
  if earlier.value != value {
    fail line.problem("{setting.name} is already {earlier.value}, at {earlier.place}")
  }
}

fn Sheets.add_sample(edit self, line: Line) {
  if line.words.size < 2 { fail line.problem("expected a sentence") }
  @samples.push(line.words[1..].join(" "))
}

fn Sheets.add_letters(edit self, heading: Line, rows: [Line]) {
  names = heading.words[1..]
  for at, drawing in strip.cut_letters(heading, names, rows) {
    character = @new_character(names[at], heading)
    @letters[character] = Placed { value: drawing, place: heading.place }
  }
}

fn Sheets.add_accents(edit self, heading: Line, rows: [Line]) {
  anchor = Anchor.from_name(heading.words.get(1) else "") else {
    choices = Anchor.all.map(each => "{each.name}").join(", ")
    fail heading.problem("expected the accents' anchor first, which is one of {choices}")
  }

  names = heading.words[2..]
  for at, accent in strip.cut_accents(heading, anchor, names, rows) {
    name = recipes.accent_name(names[at])
    if @accents.get(name) is some(earlier) {
      fail heading.problem("the accent {name} is already drawn, at {earlier.place}")
    }

    @accents[name] = Placed { value: accent, place: heading.place }
  }
}

fn Sheets.add_requests(edit self, line: Line) {
  match line.words[1..] {
    [] => fail malformed_request(line)
    [label, "=", ..] => @add_request(label, parse_recipe(line.words[3..], line), line)
    else => for label in line.words[1..] { @add_request(label, none, line) }
  }
}

fn Sheets.add_request(edit self, label: Str, take recipe: Recipe?, line: Line) {
  character = @new_character(label, line)
  @requests[character] = Placed { value: recipe, place: line.place }
}

// Reads a base, and then "+" and a name for each accent.
fn parse_recipe(words: [Text], line: Line) -> Recipe {
  base = words.first() else fail malformed_request(line)
  var accents = List<Text>()
  for pair in words[1..].chunks(2) {
    ["+", name] = pair else fail malformed_request(line)
    accents.push(recipes.accent_name(name))
  }

  Recipe { base: parse_label(base, line), accents }
}

fn malformed_request(line: Line) -> Problem {
  line.problem(`expected letters, as in "compose é ñ", or a recipe, as in "compose ł = l + stroke"`)
}

// Reads the label of a character that isn't in the font yet.
fn Sheets.new_character(self, label: Str, line: Line) -> Char {
  character = parse_label(label, line)
  if @place_of(character) is some(place) {
    fail line.problem("{labels.show(character)} is already in the font, at {place}")
  }

  character
}

fn parse_label(label: Str, line: Line) -> Char {
  labels.parse(label)
    else fail line.problem("\"{label}\" isn't one character, a code such as U+00A0, or \"space\"")
}
