// A whole font, compiled from its sheets.
import ./assembly { Parts }
import ./glyph { Glyph, is_trimmed }
import ./labels
import ./problem { Problem, Rejected, rejected }
import ./recipes { Origin }
import ./sheets { Placed, Setting, Sheets }
import ./spacing { Gap, Pixels, Spacing, is_clear, least_advance, leaves_room }

// The characters that the setting `digits` applies to.
const digit_characters: List<Char> = "0123456789".char_list()

// A line has `ascent` rows above the baseline, and `descent` rows below it. `parts` and `origins`
// are kept to tell which other letters could be composed, and from what.
pub type Font {
  pub readonly ascent: Pixels,
  pub readonly descent: Pixels,
  pub readonly spacing: Spacing,
  pub readonly digits: Pixels?,
  pub readonly glyphs: Map<Char, Placed<Glyph>>,
  pub readonly parts: Parts,
  pub readonly origins: Map<Char, Origin>,
  pub readonly samples: List<Text>,
  pub readonly accent_warnings: List<Problem>,
}
  // Just 0 to 9 have the advance that `digits` gives.
  claim every character, letter in @glyphs {
    letter.value.fixed_advance == if '0' <= character <= '9' { @digits } else { none }
  }
  claim has_room(@glyphs)

// Whether no digit runs into a letter that follows it.
spec fn has_room(glyphs: Map<Char, Placed<Glyph>>) -> Bool {
  every _, letter in glyphs {
    every _, following in glyphs { leaves_room(letter.value, following.value) }
  }
}

// `name` stands for all the sheets, in a problem that has no line of its own.
pub fn compile(name: Str, source: Sheets) -> Font {
  // The font has the sheets' settings, and no sheet had a mistake.
  claim if succeeds {
    source.problems.is_empty()
      and source.settings.get(:ascent)?.value == result.ascent
      and source.settings.get(:descent)?.value == result.descent
      and result.spacing.gap == (source.settings.get(:gap)?.value else 1)
      and result.spacing.tuck == source.settings.get(:tuck)?.value
      and result.digits == source.settings.get(:digits)?.value
  }

  // It has a glyph for just the characters that are drawn or asked for.
  claim if succeeds {
    every character: Char {
      result.glyphs.has(character)
        == (source.letters.has(character) or source.requests.has(character))
    }
  }

  // Each glyph is the letter that was drawn or assembled.
  claim if succeeds {
    result.parts.is_from(source) and every character, letter in result.glyphs {
      result.parts.letters.get(character) is some(whole)
        and is_trimmed(letter.value, whole.value)
        and letter.place == whole.place
    }
  }

  // Each accent that can't be seen has a warning.
  claim if succeeds {
    result.parts.has_unseen_accents_in(result.accent_warnings, source)
  }

  if not source.problems.is_empty() { fail Rejected { problems: source.problems } }
  ascent = required(name, source, :ascent)
  descent = required(name, source, :descent)
  spacing = Spacing {
    gap: Gap(source.settings.get(:gap)?.value else 1),
    tuck: source.settings.get(:tuck)?.value,
  }

  digits = source.settings.get(:digits)
  composed = assembly.compose_all(source)
  var glyphs = Map<Char, Placed<Glyph>>()
  characters = composed.parts.letters.keys().sorted()
  for at, character in characters {
    invariant every other: Char { glyphs.has(other) == characters[..at].has(other) }

    letter = composed.parts.letters[character]
    fixed_advance = if digit_characters.has(character) { digits?.value } else { none }
    glyphs[character] = Placed { value: Glyph(letter.value, fixed_advance), place: letter.place }
  }

  prove every other: Char { glyphs.has(other) == composed.parts.letters.has(other) }
  if digits is some(setting) { refuse_crowded_digits(glyphs, setting) }
  Font {
    ascent,
    descent,
    spacing,
    digits: digits?.value,
    glyphs,
    parts: composed.parts,
    origins: Map.of(characters, character => {
      (character, source.origin_of(character) else panic("every letter is from the sheets"))
    }),
    samples: source.samples,
    accent_warnings: composed.warnings,
  }
}

fn required(name: Str, source: Sheets, setting: Setting) -> Pixels {
  source.settings.get(setting)?.value
    else fail rejected(name, "no sheet gives the font's {setting.name}")
}

// Letters never touch, so `digits` has to keep each digit clear of any letter that could follow it.
fn refuse_crowded_digits(glyphs: Map<Char, Placed<Glyph>>, digits: Placed<Pixels>) {
  proved require every _, letter in glyphs {
    if letter.value.fixed_advance is some(fixed) { fixed == digits.value }
  }

  claim succeeds == has_room(glyphs)

  var least: Int = digits.value, tightest: (Char, Char)? = none
  for character, letter in glyphs {
    if letter.value.fixed_advance is none { continue }
    spec had_room = tightest is none
    for next, following in glyphs {
      invariant if tightest is none {
        had_room and least == digits.value
      } else {
        not has_room(glyphs)
      }

      needed = least_advance(letter.value, following.value)
      if needed > least {
        least = needed
        tightest = (character, next)
      }
    }
  }

  (digit, next) = tightest else return
  clash = "{digit} would run into the {labels.show(next)} after it"
  fail rejected(digits.place, "digits has to be at least {least}, or {clash}")
}

// The least advance that keeps every digit clear of a glyph that isn't one of the font's own.
pub fn Font.digit_clearance(self, outsider: Glyph) -> Int {
  claim every _, letter in @glyphs {
    if letter.value.fixed_advance is not none { is_clear(letter.value, outsider, result, 1) }
  }

  var clearance = 0
  for at, digit in digit_characters {
    invariant every earlier in digit_characters[..at] {
      if @glyphs.get(earlier) is some(done) { is_clear(done.value, outsider, clearance, 1) }
    }

    letter = @glyphs.get(digit) else continue
    clearance = max(clearance, least_advance(letter.value, outsider))
  }

  clearance
}

// The characters that don't fit in a line.
fn Font.too_tall(self) -> List<Char> {
  // This is a step for the proof of Font.warnings, whose claims are the rule.
  claim every character, letter in @glyphs { result.has(character) == @is_too_tall(letter.value) }

  @glyphs.keys().filter(character => not @fits(@glyphs[character].value))
}

fn Font.fits(self, letter: Glyph) -> Bool { letter.ink.all(p => -@descent <= p.y < @ascent) }

pub spec fn Font.is_too_tall(self, letter: Glyph) -> Bool {
  any p in letter.ink { p.y >= @ascent or p.y < -@descent }
}

// Whether the problem names the letter and its place, and says that it's too tall.
pub spec fn says_too_tall(warning: Problem, character: Char, place: Str) -> Bool {
  warning.place == place
    and warning.message.starts_with("{labels.show(character)} exceeds the line height")
}

// Whether each letter that has ink above or below the line is among the problems.
pub spec fn Font.has_tall_letters_in(self, problems: [Problem]) -> Bool {
  every character, letter in @glyphs {
    if @is_too_tall(letter.value) {
      any warning in problems { says_too_tall(warning, character, letter.place) }
    }
  }
}

// What the artist should look at. The font can still be used.
pub fn Font.warnings(self) -> List<Problem> {
  claim @has_tall_letters_in(result)
  claim every warning in @accent_warnings { result.has(warning) }

  // A letter that fits isn't called too tall.
  claim every warning in result {
    @accent_warnings.has(warning) or any character, letter in @glyphs {
      @is_too_tall(letter.value) and says_too_tall(warning, character, letter.place)
    }
  }

  @too_tall().map(character => @overshoot(character)) + @accent_warnings
}

fn Font.overshoot(self, character: Char) -> Problem {
  claim says_too_tall(result, character, @glyphs[character].place)

  letter = @glyphs[character]
  above = letter.value.top() - @ascent
  below = -@descent - letter.value.bottom
  var sides = List<Text>()
  if above > 0 { sides.push("{above.with_noun("row", "rows")} above") }
  if below > 0 { sides.push("{below.with_noun("row", "rows")} below") }
  Problem {
    place: letter.place,
    message: "{labels.show(character)} exceeds the line height: {sides.join(" and ")}",
  }
}
