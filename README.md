# pixelfont

Compiles text sheets of letters, drawn in dots and hashes, into a pixel font. It assembles accented
letters, spaces each pair by its shapes, previews sentences, and lists what translations still lack.

Build it with `stet build`, which writes tmp/main. A font is one sheet, or a folder of .sheet files.

    tmp/main build example/font -o tmp/font.json
    tmp/main preview example/font --blocks
    tmp/main preview example/font --width 60 "Twój miecz jest tępy."
    tmp/main missing example/font example/translations/*

It exits with 0 if all is well, and with 2 if it couldn't do the job. It exits with 1 if it did the
job but has something to report: a letter that's too tall, an accent that overlaps other ink, or a
missing character.

## Sheets

    // A line has 6 rows above the baseline, and 1 below it.
    ascent 6
    descent 1

    letters T   e   ı l   p   space
            ### ... . .#. ... ..
            .#. .t. t .#. ... ..
            .#. ### # .M. ##. ..
            .#. ##. # .#. #.# ..
            .#. .## # .#. ##. .. <
            ... ... . ... #.. ..

    accents top acute diaeresis
                .#    ...
                #.    #.#
                +.    .+.

    accents middle stroke
                   #*#

    compose é ë í ï
    compose ł = l + stroke
    sample Tépł ïë

| Statement | Meaning |
|-|-|
| `ascent N`, `descent N` | The rows above and below the baseline. Both are required, and their sum is the line height. |
| `gap N` | The blank columns kept between letters' ink. It's at least 1, which is the default. |
| `tuck N` | The most that a pair may be closed up by. `tuck 0` turns kerning off. |
| `letters NAME…` | A strip of letters, with spaces between them. `<` follows the row that stands on the baseline. A name is a character, a code such as `U+00A0`, or `space`. |
| `accents ANCHOR NAME…` | A strip of accents that go on that anchor. |
| `compose NAME…` | Assembles these letters from the parts that Unicode gives them. |
| `compose NAME = BASE + ACCENT…` | Assembles one by your own recipe. With no accent, it's a copy of the base. |
| `sample TEXT` | A sentence for `preview` to draw when it's given none. |

A strip ends at a blank line or the next statement. Blank edges are trimmed from each letter.

**Anchors.** In place of a dot, write `t` (top), `b` (bottom), `l` (left), `r` (right), `m` (middle)
or `o` (ogonek). In place of a hash, write the capital. Each accent has one pin, which is `+` in
place of a dot or `*` in place of a hash, and it's moved until the pin lies on the letter's anchor.
To stack accents, as in ế, give the first an anchor of its own.

**Accents' names.** Unicode's recipes use grave, acute, circumflex, tilde, macron, breve, dot_above,
diaeresis, hook_above, ring, double_acute, caron, horn, dot_below, comma_below, cedilla and ogonek,
and call any other by its code, such as `U+3099`. An accent above an i or a j goes on the dotless
ı or ȷ, so draw those. Your own recipes can use any name. Write one where a letter doesn't look like
its parts, as with ď or ģ.

## Spacing
A letter's advance is its width plus the gap. Each pair is then closed up as far as it can be while
the gap is kept in every row, and between rows that are next to each other. It's closed up by at most
half of either letter's advance, and a space isn't closed up at all.

## The font description
It's JSON, with `line_height`, `ascent`, `descent` and a list of `glyphs` like this one:

    {"char":"T","code":84,"advance":4,"top":5,"rows":["###",".#.",".#.",".#.",".#."],
     "kerning":{"e":-1,"p":-1,"é":-1,"ı":-1,"ł":-1}}

To draw a glyph, put the top left corner of `rows` at the pen, `top` pixels above the baseline. Then
move the pen right by `advance`, plus the next character's entry in `kerning` if it has one.

## Translations
`missing` reads the strings of a .json file but not its keys, the `msgstr`s of a .po file, and all of
any other file as plain text. For each character that the font lacks, it says where it's first used
and whether it can be composed from what's already drawn.

## What's proved, and what's tested
Proved, for any shapes:
- With the calculated spacing, the ink of two letters on a line never touches, even diagonally,
  whether they're neighbors or not.
- A pair keeps the gap, and one column closer would break the gap or the limit on closing up. That
  the limit is the one described above is only tested.
- Adding an accent gives just the pixels of the letter and of the accent at its anchor. However many
  are stacked, the base and every accent are there whole.
- Trimming a letter loses no pixel, and nor does painting a letter or a line onto its grid. That the
  grid is large enough is checked on every call.
- The letters found to be too tall are just those with ink above or below the line.
- The characters found to be missing are just those in a translation's text that have no glyph,
  apart from tabs and line breaks.

Only tested: reading sheets and translations, choosing recipes, breaking lines, and writing out the
description, previews and reports. One test draws random fonts from their JSON as a game would, and
checks the pixels, the spacing and the preview. Another kills a build, cuts its power and fails its
disk, and checks that the description is the old one or the new one.

Every pair is measured, so 2,000 letters build in under a second, and 20,000 in about half a minute.
