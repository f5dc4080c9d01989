// The lists that `missing` prints, for each format of translation.
import json
import server/scenarios { CommandResult, run_command, write_file }
import ../main { refused, sheet_of, with_tool }

test "missing lists what each translation lacks, and how to add it" with scenarios {
  with_tool(() => {
    write_file("font/b.sheet", "letters e\nt\n# <\n\naccents top acute\n#\n+")
    write_file("en.txt", "\u{feff}Tee.\tT e\r\n")
    write_file("cs.txt", "T\něé é\nße\u{301}\u{a0}ó")
    expect run_command("missing font en.txt")
      == CommandResult { stdout: "en.txt: nothing is missing\n" }

    listing = """
      cs.txt: 6 characters are missing
        U+00A0     1 use   line 3  draw it
        U+00DF  ß  1 use   line 3  draw it
        U+00E9  é  2 uses  line 2  compose é
        U+00F3  ó  1 use   line 3  to compose it, it needs the letter o
        U+011B  ě  1 use   line 2  to compose it, it needs the accent caron
        U+0301     1 use   line 3  a separate accent: save the text as NFC
      en.txt: nothing is missing

      """

    expect run_command("missing font cs.txt en.txt")
      == CommandResult { exit_code: 1, stdout: listing }
    expect run_command("missing font en.txt gone") == refused("gone: no such file or folder")
    expect run_command("missing font").exit_code == 2
  })
}

test "missing prints no list if a later file can't be read" with scenarios {
  with_tool(() => {
    write_file("f.sheet", sheet_of("a"))
    write_file("a.txt", "ab\n")
    expect run_command("missing f.sheet a.txt gone.txt")
      == refused("gone.txt: no such file or folder")
  })
}

test "missing advises NFC for the separate accents of kana and Arabic, but not for any mark"
    with scenarios {
  listing = """
    a.txt: 5 characters are missing
      U+0653    1 use  line 3  a separate accent: save the text as NFC
      U+0654    1 use  line 3  a separate accent: save the text as NFC
      U+0655    1 use  line 3  a separate accent: save the text as NFC
      U+3099    1 use  line 1  a separate accent: save the text as NFC
      U+309A    1 use  line 2  a separate accent: save the text as NFC
    b.txt: 3 characters are missing
      U+0301    1 use  line 1  a separate accent: save the text as NFC
      U+05BC    1 use  line 2  draw it
      U+0E34    1 use  line 3  draw it

    """

  with_tool(() => {
    write_file("f.sheet", sheet_of("か が は U+0627 U+0E01 U+05E9"))
    write_file("a.txt", "か\u{3099}\nは\u{309a}\n\u{627}\u{653}\u{627}\u{654}\u{627}\u{655}\n")
    write_file("b.txt", "か\u{301}\n\u{5e9}\u{5bc}\n\u{e01}\u{e34}\n")
    expect run_command("missing f.sheet a.txt b.txt")
      == CommandResult { exit_code: 1, stdout: listing }
  })
}

test "missing reads JSON and PO files" with scenarios {
  with_tool(() => {
    write_file("de.json", `{"menu": ["T\n\u00df"]}`)
    write_file("de.po", "msgid \"a\"\nmsgstr \"T.\\n\"\n")
    expect run_command("missing font de.json de.po").stdout.lines() == [
      "de.json: 1 character is missing",
      "  U+00DF  ß  1 use  menu[0]  draw it",
      "de.po: nothing is missing",
    ]
  })
}

test "missing gives the line of each string in a PO file's msgstr" with scenarios {
  catalog = """
    msgid ""
    msgstr "Language: cs\\n"

    # A note.
    msgid "Yes"
    msgstr ""
    "éě"
    "óé\\n"

    msgid "No"
    msgstr ""

    """

  listing = """
    cs.po: 3 characters are missing
      U+00E9  é  2 uses  line 7  compose é
      U+00F3  ó  1 use   line 8  to compose it, it needs a free top anchor on o
      U+011B  ě  1 use   line 7  to compose it, it needs the accent caron

    """

  with_tool(() => {
    letters = "ascent 4\ndescent 0\nletters e o\nt .\n# # <\n"
    write_file("f.sheet", letters + "\naccents top acute\n#\n+\n")
    write_file("cs.po", catalog)
    expect run_command("missing f.sheet cs.po") == CommandResult { exit_code: 1, stdout: listing }
  })
}

test "missing reads .arb and .jsonc files as JSON" with scenarios {
  with_tool(() => {
    write_file("f.sheet", sheet_of("5"))
    write_file("a.arb", `{"price": "5\u20ac"}` + "\n")
    write_file("b.JSONC", "// prices\n" + `{"price": "5"}` + "\n")
    listing = """
      a.arb: 1 character is missing
        U+20AC  €  1 use  price  draw it
      b.JSONC: nothing is missing

      """

    expect run_command("missing f.sheet a.arb b.JSONC")
      == CommandResult { exit_code: 1, stdout: listing }
  })
}

test "in JSON, an unclosed comment or a lone slash is a syntax error" with scenarios {
  with_tool(() => {
    write_file("f.sheet", sheet_of("b"))
    write_file("a.jsonc", `{"a": "b"} /* note` + "\n")
    expect run_command("missing f.sheet a.jsonc")
      == refused("a.jsonc: must be JSON, but has a syntax error at byte 11")

    write_file("a.jsonc", "// fine\n" + `{"a": "b"} / note` + "\n")
    expect run_command("missing f.sheet a.jsonc")
      == refused("a.jsonc: must be JSON, but has a syntax error at line 2, column 12")
  })
}

test "missing reads the escapes of a .properties file, and not of a plain one" with scenarios {
  with_tool(() => {
    write_file("f.sheet", sheet_of(`a = \ u 2 0 c 4 1 6`))
    write_file("a.properties", `a=\\u0416` + "\n" + `a=\u20ac\u20ac\u20` + "\n")
    write_file("a.txt", `a=\u20ac` + "\n")
    listing = """
      a.properties: 1 character is missing
        U+20AC  €  2 uses  line 2  draw it
      a.txt: nothing is missing

      """

    expect run_command("missing f.sheet a.properties a.txt")
      == CommandResult { exit_code: 1, stdout: listing }
  })
}

test "missing reads the escapes of an .xml file" with scenarios {
  with_tool(() => {
    write_file("f.sheet", sheet_of("< s > / & # ; x 8 3 6 4 1"))
    write_file("a.xml", "<s>&amp;#x416;</s>\n<s>&#8364;&#x20AC;</s>\n")
    listing = "a.xml: 1 character is missing\n  U+20AC  €  2 uses  line 2  draw it\n"
    expect run_command("missing f.sheet a.xml") == CommandResult { exit_code: 1, stdout: listing }
  })
}

test "missing drops just one byte-order mark from a file" with scenarios {
  with_tool(() => {
    write_file("de.txt", "\u{feff}\u{feff}T")
    expect run_command("missing font de.txt").stdout.contains("U+FEFF")
    write_file("de.json", "\u{feff}// A comment.\n[\"T\"]")
    expect run_command("missing font de.json").stdout == "de.json: nothing is missing\n"
  })
}

// The first five need no glyph, or have one. The rest are missing, and are in order of their codes.
table Typed  | character: Char | code: Str {
  capital_t  | 'T'             | ""
  space      | ' '             | ""
  tab        | '\t'            | ""
  line_end   | '\r'            | ""
  full_stop  | '.'             | ""
  quote      | '"'             | "U+0022"
  sharp_s    | 'ß'             | "U+00DF"
  order_mark | '\u{feff}'      | "U+FEFF"
  smile      | '😀'            | "U+1F600"
}

type Format = txt | json | po

test "missing gives each character's count and first place, in any format" (
  strings: List<List<Typed>>,
  format: Format,
) with scenarios {
  texts = strings.map(string => string.map(typed => "{typed.character}").join(""))
  contents = match format {
    :txt => texts.join("\n")
    :json => json.encode(texts)
    :po => texts.map(text => "msgid \"é\"\nmsgstr {json.quote(text)}\n").join("")
  }

  var expected = List<Text>()
  for typed in Typed.all {
    first = strings.find_where(string => string.has(typed)) else continue
    if typed.code.is_empty() { continue }
    uses = strings.sum(string => string.count(each => each == typed)).with_noun("use", "uses")
    place = match format {
      :txt => "line {first + 1}"
      :json => "[{first}]"
      :po => "line {2 * first + 2}"
    }

    shown: Text = if typed == :order_mark { "" } else { " {typed.character}" }
    expected.push("{typed.code}{shown} {uses} {place} draw it")
  }

  with_tool(() => {
    write_file("de.{format.name}", "\u{feff}{contents}")
    result = run_command("missing font de.{format.name}")
    expect result.stdout.lines()[1..].map(row => row.words().list().join(" ")) == expected
    expect result.exit_code == if expected.is_empty() { 0 } else { 1 }
  })
}
