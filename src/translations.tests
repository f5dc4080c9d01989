import ./problem { Rejected }

fn found_in(file: Str, text: Str) -> List<Text> {
  found = passages(file, text) catch Rejected(input) {
    return input.problems.map(each => "error: {each.text()}")
  }

  found.map(passage => "{passage.place}: {passage.text}")
}

test "all of a plain file counts" {
  expect found_in("pl.csv", "key,żółw\r\n\\u00e9") == ["line 1: key,żółw", `line 2: \u00e9`]
}

test "JSON's strings count, with their escapes read, and its keys don't" {
  text = `{"menü": {"quit": "Wyjd\u017a", "tips": [1, null, "\ud83d\ude00"]}, "a": "x", "a": "y"}`
  expect found_in("PL.JSON", text) == ["menü.quit: Wyjdź", "menü.tips[2]: 😀", "a: x", "a: y"]
}

test "damaged JSON is refused" {
  damaged = each(`{"a": "b"`, "[".repeat(200) + "]".repeat(200))
  expect found_in("pl.json", damaged) is [message] and message.starts_with("error: pl.json: ")
}

test "half of a surrogate pair counts as the replacement character" {
  expect found_in("pl.json", `["\ud83d"]`) == ["[0]: \u{fffd}"]
}

test "a catalog's translations count, and its header, ids and comments don't" {
  catalog = [
    `# Übersetzung`,
    `msgid ""`,
    `msgstr ""`,
    `"Last-Translator: Zoë\n"`,
    "",
    `msgid ""`,
    `"Open"`,
    `msgstr "\"Öffnen\""`,
    `  "a\\b\n"`,
    `msgctxt "bag"`,
    `msgid "apple"`,
    `msgid_plural "apples"`,
    `msgstr[0] "Apfel"`,
    `msgstr[1] "Äpfel"`,
    `#~ msgstr "alt"`,
  ]

  expect found_in("de.po", catalog.join("\n"))
    == [`line 8: "Öffnen"`, "line 9: a\\b\n", "line 13: Apfel", "line 14: Äpfel"]
}

test "a catalog needs no header" {
  expect found_in("de.po", "msgid \"a\"\nmsgstr \"ä\"") == ["line 2: ä"]
}

test "a damaged catalog is refused" {
  line = each(`"stray"`, `msgstr`, `msgstr "open`, `msgstr "\"`, `msgsrt "a"`, `msgstr "\303"`)
  expect found_in("de.po", line)
    == ["error: de.po:1: this isn't a line of a PO file, or it has an unknown escape"]
}

// Each of these once hid a translation inside an id or a comment, or counted a comment as one.
test "a line that has more than one string is refused" {
  line = each(
    `msgid "a" msgstr "ä"`,
    `msgstr "a" # not "ä"`,
    "msgid \"a\"\rmsgstr \"ä\"\r",
    "# comment\rmsgid \"a\"\rmsgstr \"ä\"\r",
  )

  expect found_in("de.po", line)
    == ["error: de.po:1: this isn't a line of a PO file, or it has an unknown escape"]
}

test "only the first entry can be the header, and only if it has an empty msgid and nothing else" {
  expect found_in("de.po", `msgstr "ä"`) == ["line 1: ä"]
  expect found_in("de.po", "msgid \"\"\nmsgstr \"h\"\nmsgid \"\"\nmsgstr \"ä\"") == ["line 4: ä"]
  expect found_in("de.po", "msgid \"\"\nmsgid_plural \"a\"\nmsgstr[0] \"ä\"") == ["line 3: ä"]
  expect found_in("de.po", "msgctxt \"\"\nmsgid \"\"\nmsgstr \"ä\"") == ["line 3: ä"]
}
