import ./translations { Awkward, Symbol, found_in }

test "a catalog's translations count, and its header, ids and comments don't" {
  catalog = [
    `# Übersetzung`,
    `msgid ""`,
    `msgstr ""`,
    `"Last-Translator: Zoë\n"`,
    "",
    `msgid ""`,
    `"Open"`,
    `msgstr "\"Öffnen\""`,
    `  "a\\b\n"`,
    `msgctxt "bag"`,
    `msgid "apple"`,
    `msgid_plural "apples"`,
    `msgstr[0] "Apfel"`,
    `msgstr[1] "Äpfel"`,
    `#~ msgstr "alt"`,
  ]

  expect found_in("de.po", catalog.join("\n"))
    == [`line 8: "Öffnen"`, "line 9: a\\b\n", "line 13: Apfel", "line 14: Äpfel"]
}

test "a catalog needs no header" {
  expect found_in("de.po", "msgid \"a\"\nmsgstr \"ä\"") == ["line 2: ä"]
}

test "only the first entry can be the header, and only if it has an empty msgid and nothing else" {
  expect found_in("de.po", `msgstr "ä"`) == ["line 1: ä"]
  expect found_in("de.po", "msgid \"\"\nmsgstr \"h\"\nmsgid \"\"\nmsgstr \"ä\"") == ["line 4: ä"]
  expect found_in("de.po", "msgid \"\"\nmsgid_plural \"a\"\nmsgstr[0] \"ä\"") == ["line 3: ä"]
  expect found_in("de.po", "msgctxt \"\"\nmsgid \"\"\nmsgstr \"ä\"") == ["line 3: ä"]
}

test "a damaged catalog is refused" {
  line = each(`"stray"`, `msgstr`, `msgstr "open`, `msgstr "\"`, `msgsrt "a"`, `msgstr "\303"`)
  expect found_in("de.po", line)
    == ["error: de.po:1: this isn't a line of a PO file, or it has an unknown escape"]
}

// Each of these once hid a translation inside an id or a comment, or counted a comment as one.
test "a line that has more than one string is refused" {
  line = each(
    `msgid "a" msgstr "ä"`,
    `msgstr "a" # not "ä"`,
    "msgid \"a\"\rmsgstr \"ä\"\r",
    "# comment\rmsgid \"a\"\rmsgstr \"ä\"\r",
  )

  expect found_in("de.po", line)
    == ["error: de.po:1: this isn't a line of a PO file, or it has an unknown escape"]
}

test "a plural form that lacks its outer quotes is refused" {
  expect found_in("pl.po", `msgstr[0] Otwórz "%s"`)
    == ["error: pl.po:1: this isn't a line of a PO file, or it has an unknown escape"]
}

test "text outside the quotes is never passed over, wherever it is on a line" {
  keyword = each("", "msgctxt", "msgid", "msgid_plural", "msgstr", "msgstr[0]", "msgstr[12]")
  line = "{keyword} \"\""
  expect not found_in("de.po", "msgid \"a\"\n{line}").any(found => found.starts_with("error"))

  // The last place but one is between the quotes.
  at = each(0..=line.size)
  if at == line.size - 1 { return }
  stray = each("ä", " zu ", "[ä]")
  expect found_in("de.po", "msgid \"a\"\n{line[..at]}{stray}{line[at..]}")
    == ["error: de.po:2: this isn't a line of a PO file, or it has an unknown escape"]
}

// A field's strings. Those after the first continue it on lines of their own.
data Strings { first: List<Symbol>, more: List<List<Symbol>> }

data CatalogEntry {
  has_comments: Bool,
  context: Strings?,
  id: Strings,
  plural: (Strings, Strings)?,
  translation: Strings,
}

// The lines of a catalog, and what should be found in them.
data Catalog { lines: List<Text> = [], expected: List<Text> = [] }

fn Catalog.add(edit self, keyword: Str, strings: Strings, counts: Bool) {
  for at, symbols in [strings.first] + strings.more {
    characters = symbols.map(symbol => symbol.character())
    written = characters.map(character => {
      awkward = Awkward.all.first_where(each => each.character == character)
      "{awkward?.in_po else "{character}"}"
    })

    @lines.push("{if at == 0 { keyword } else { "" }} \"{written.join("")}\"")
    text = characters.map(character => "{character}").join("")
    if counts { @expected.push("line {@lines.size}: {text}") }
  }
}

test "just the msgstrs of a random catalog are found" (entries: List<CatalogEntry>, is_crlf: Bool) {
  var catalog = Catalog {}
  for at, entry in entries {
    if entry.has_comments { catalog.lines += ["", "#, fuzzy", `#~ msgstr "ü"`] }
    if entry.context is some(context) { catalog.add("msgctxt", context, counts: false) }
    catalog.add("msgid", entry.id, counts: false)
    if entry.plural is some((id, translation)) {
      catalog.add("msgid_plural", id, counts: false)
      catalog.add("msgstr[0]", entry.translation, counts: true)
      catalog.add("msgstr[1]", translation, counts: true)
    } else {
      has_no_id = entry.id.first.is_empty() and entry.id.more.all(more => more.is_empty())
      is_header = at == 0 and entry.context is none and has_no_id
      catalog.add("msgstr", entry.translation, counts: not is_header)
    }
  }

  text = catalog.lines.join(if is_crlf { "\r\n" } else { "\n" })
  expect found_in("de.po", text) == catalog.expected
}
