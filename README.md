# pixelfont

pixelfont turns letters that are drawn in dots and hashes into a pixel font that a game can load.
It's for a studio that needs more languages in a tiny font. An artist draws each plain letter and
each accent once, in text files called sheets. The program assembles the accented letters, works out
how closely each pair of letters can sit, and lists the characters that the game's translations
still lack.

## From a sheet to a game
Run `stet build` in this folder, which writes the program to tmp/main. The commands below run from
here too.

**1. Draw a sheet.** This one has four characters, side by side, and `<` follows the row that stands
on the baseline. It asks for é, which is made by putting the acute's `+` on the `t` above the e.

```console
$ cat example/tiny.sheet
// A line has 6 rows above the baseline, and 1 below it.
ascent 6
descent 1

letters T   e   p   .
        ### ... ... .
        .#. .t. ... .
        .#. ### ##. .
        .#. ##. #.# .
        .#. .## ##. # <
        ... ... #.. .

accents top acute
            .#
            #.
            +.

compose é
```

**2. Preview it.** The é has been assembled, and is tucked in under the arm of the T.

```console
$ tmp/main preview example/tiny.sheet Tépe.
Tépe.
.....#..........
###.#...........
.#..............
.#.###.##..###..
.#.##..#.#.##...
.#..##.##...##.# <
.......#........

```

**3. Export it for a game engine.** This writes a BMFont, which is a common format for pixel fonts.
The .png has the pictures, and the .fnt has each one's place and spacing.

```console
$ tmp/main export example/tiny.sheet -o tmp/fonts
$ ls -1 tmp/fonts
font.fnt
font_0.png
```

If your game draws its own text, `build` describes the same font in JSON. Add `-o FILE` to save it.

```console
$ tmp/main build example/tiny.sheet
{"line_height":7,"ascent":6,"descent":1,"glyphs":[
{"char":".","code":46,"advance":2,"top":1,"rows":["#"],"kerning":{"T":-1}},
{"char":"T","code":84,"advance":4,"top":5,"rows":["###",".#.",".#.",".#.",".#."],"kerning":{".":-1,"e":-1,"p":-1,"é":-1}},
{"char":"e","code":101,"advance":4,"top":3,"rows":["###","##.",".##"],"kerning":{"T":-1}},
{"char":"p","code":112,"advance":4,"top":3,"rows":["##.","#.#","##.","#.."],"kerning":{"T":-1}},
{"char":"é","code":233,"advance":4,"top":6,"rows":["..#",".#.","...","###","##.",".##"],"kerning":{}}
]}
```

**4. Check the translations.** example/font is a larger font, in a folder of two sheets. For each
character that it lacks, `missing` says where that's first used and how to add it.

```console
$ tmp/main missing example/font example/translations/*
example/translations/cs.json: 2 characters are missing
  U+016F  ů  1 use  hints[0]  to compose it, it needs the accent ring
  U+20AC  €  1 use  hints[1]  draw it
example/translations/it.txt: 2 characters are missing
  U+00EC  ì  1 use  line 1  compose ì
  U+00F2  ò  1 use  line 1  compose ò
example/translations/pl.po: nothing is missing
```

## Commands
| Command | What it does |
|-|-|
| `preview FONT [SENTENCE…]` | It draws the sentences, or else the font's samples. `--blocks` draws solid pixels, and `--width N` breaks lines at N pixels, or at 80 by default. |
| `export FONT` | It writes a BMFont. See "Exporting for a game engine". |
| `build FONT` | It prints the font description, or saves it with `-o FILE`. |
| `missing FONT FILE…` | It lists the characters that the files use and the font lacks. |

FONT is one sheet, or a folder of .sheet files, whose endings may be in any case.

The program exits with 0 if all is well, and with 2 if it couldn't do the job. It exits with 1 if it
did the job but has something to report: a letter that's too tall, an accent that overlaps other ink
or adds none, or a missing character.

## Sheets
A sheet is made of these statements, and of comments, which are lines that start with `//`.

| Statement | Meaning |
|-|-|
| `ascent N`, `descent N` | The rows above and below the baseline. Both are required, and their sum is the line height. |
| `gap N` | The blank columns kept between letters' ink. It's at least 1, which is the default. |
| `tuck N` | The most that a pair may be closed up by. `tuck 0` turns kerning off. |
| `digits N` | One advance, from 1 to 1000, for each of 0 to 9, so that counters hold still. See "Spacing". |
| `letters NAME…` | A strip of letters, with spaces between them. `<` follows the row that stands on the baseline. A name is a character, a code such as `U+00A0`, or `space`. |
| `accents ANCHOR NAME…` | A strip of accents that go on that anchor. |
| `compose NAME…` | Assembles these letters from the parts that Unicode gives them. |
| `compose NAME = BASE + ACCENT…` | Assembles one by your own recipe. With no accent, it's a copy of the base. |
| `sample TEXT` | A sentence for `preview` to draw when it's given none. |

A strip ends at a blank line or the next statement. Blank edges are trimmed from each letter.

**Anchors.** In place of a dot, write `t` (top), `b` (bottom), `l` (left), `r` (right), `m` (middle)
or `o` (ogonek). In place of a hash, write the capital. Each accent has one pin, which is `+` in
place of a dot or `*` in place of a hash, and it's moved until the pin lies on the letter's anchor.
To stack accents, as in ế, give the first an anchor of its own. Here a stroke crosses an l:

    letters l
            .#.
            .M.
            .#. <

    accents middle stroke
                   #*#

    compose ł = l + stroke

**Accents' names.** Unicode's recipes use grave, acute, circumflex, tilde, macron, breve, dot_above,
diaeresis, hook_above, ring, double_acute, caron, horn, dot_below, comma_below, cedilla and ogonek,
and call any other by its code, such as `U+3099`. An accent above an i or a j goes on the dotless
ı or ȷ, so draw those. Your own recipes can use any name. Write one where a letter doesn't look like
its parts, as with ď or ģ.

**Letters with several accents** start from the most complete letter in the font. Among equally
complete ones, a drawn one comes first, and then one with your own recipe. So if you draw ê and
compose ẹ, ệ is your ê with a dot below, and that ê needs a bottom anchor. An accented letter can be
the base whatever its code, such as the Hebrew U+FB49 or an Å at U+212B. A tie that's left goes by
Unicode's order of accents, which puts ẹ before ê, and then to the lowest code. The advice from
`missing` follows the same choice.

## Spacing
A letter's advance is the width of its ink plus the gap. One with no ink, such as a space, keeps the
width that it was drawn with, plus the gap. Each pair is then closed up as far as it can be while
the gap is kept in every row, and between rows that are next to each other. It's closed up by at
most half of either letter's advance, and a space isn't closed up at all.

With `digits N`, each of the characters 0 to 9 that the font has gets an advance of N in place of
its width plus the gap, and no pair with a digit on either side is closed up. A digit's picture
still starts at the pen, so any spare room is on its right. `preview` measures a line to the right
edge of its last letter, without that room.

Letters still never touch. If N is so small that a digit would run into one of the font's letters,
that's a mistake in the sheet, and its message gives the least N that would do. One more than the
widest digit is always enough, and the widest digit plus the gap keeps the whole gap.

## The font description
The description is JSON, with `line_height`, `ascent`, `descent` and a list of `glyphs`, as in
step 3 above.

To draw a glyph, put the top left corner of `rows` at the pen, `top` pixels above the baseline. Then
move the pen right by `advance`, plus the next character's entry in `kerning` if it has one.

## Exporting for a game engine
`export` writes NAME.fnt, in BMFont's text form, and its pages NAME_0.png, NAME_1.png and so on.
Load the .fnt in your engine, with the pages beside it and smoothing off. It has the advances and
pairs of `build`, and a tall letter is reported and exported whole.

A font's own glyph for a tab or a line break is exported like any other, though `preview` draws a
space for a tab and starts a new line at a break. So an engine need only match the preview on lines
that have neither.

| Option | Meaning |
|-|-|
| `-o FOLDER`, `--out FOLDER` | Where to write. It's created if needed. Without it, the .fnt is printed and nothing is written. |
| `--name NAME` | The name of the font and its files, in ASCII letters, digits, hyphens and underscores. It's `font` by default. |
| `--size N` | A page's side, from 4 to 4096 pixels. By default it's the smallest of 16, 32, 64 … 1024 that needs only one page, or else 1024. |

A page is 8-bit RGBA, with opaque white ink on a transparent ground. Glyphs with the same picture
share a spot. Pictures go tallest first and then by their lowest code, in rows from the top left,
with a blank pixel between them and around the page's edge. Earlier gaps aren't filled.

Nothing is created or changed if a glyph is too large for a page, a sheet has a mistake, or a file
that would be written leads to a sheet. Exporting again replaces the .fnt and its pages, and leaves
all other files alone, even spare pages from a larger export. If it fails or is killed partway, the
.fnt may be gone, but it's never left with the wrong pages. Export again to get it back. That
doesn't cover a .fnt under another name that uses the same pages.

## Links
`build -o` follows a link. `export` replaces one, and leaves what it led to alone. Either is
refused, and changes nothing, if a file that it would write is one of the font's sheets or leads to
one. The same goes if the file's name, or any name in its chain of links, ends in .sheet, in any
case. The message says that `--out`, or "an exported file", can't be a sheet.

A link in a font's folder, or in the place of a .fnt or a page, has to stay in that folder.
Otherwise it's refused, as in `g/latin.sheet: this link leaves its folder`. If only following a link
shows that it leaves, as with some absolute ones, a paragraph about package.stet comes before that
line. You can ignore it.

The program may look only at the files and folders on its command line, which sets two limits.
- **A name in a chain can be hidden.** That happens if `build -o` goes by two or more links, or by
  one that uses `..` or a linked folder, or if an export's link goes by another name for its folder.
  The file at the end then decides, and is refused if it has a sheet's statement or comment. So a
  chain can be refused though no name ends in .sheet, and a hidden .sheet name is missed if it leads
  to any other file, or to none.
- **A link that leaves by `..` can seldom come back.** A sheet's link never may. An export's link
  may, but only by the folder's real name, so one to ../x is refused even if x leads back in.

## Translations
For each character that the font lacks, `missing` says where it's first used and whether it can be
composed from what's already drawn. For a separate accent, it says to save the text as NFC, whatever
comes before it. That's only for U+0300 to U+036F, U+0653 to U+0655, U+3099 and U+309A. Other marks,
such as Thai and Tamil vowels or Hebrew points, get the same advice as a letter would.

A file's ending, in any case, says how it's read.

| Ending | What counts | Escapes that are read |
|-|-|-|
| .json, .jsonc, .arb | The strings, but not the keys | JSON's |
| .po | The `msgstr`s, and no `msgid`, even if its `msgstr` is empty | `\n`, `\t`, `\r`, `\a`, `\b`, `\v`, `\f`, `\"` and `\\` |
| .properties | All of it, even keys and comments | `\u20ac`, a surrogate pair of those, and `\\` |
| .xml | All of it, even tags and comments | `&#8364;`, `&#x20AC;`, `&amp;`, `&lt;`, `&gt;`, `&quot;` and `&apos;` |
| Any other | All of it, as plain text | None |

A .properties or .xml file is read from left to right, once, so `&amp;#x416;` isn't Ж. Hex digits
may be in either case. Anything else counts as it's written, including a broken escape and one that
names no character.

So `missing` can pass text that the font can't draw. It doesn't read `&nbsp;` as U+00A0, or `\u20ac`
in an Android strings.xml as €. It reads no escapes at all in a .yaml, .html, .xlf, .resx or
.strings file, or in JSON that's piped to /dev/stdin. It can also list a character that no player
sees, such as one that's only in an .arb file's `description`.

## Speed
Every pair of letters is measured, even with `tuck 0`, so ten times the letters take about a hundred
times as long. `export` measures each pair twice. `preview` measures only the pairs that it draws,
so it takes under a second for any of these fonts.

| Font | `build` | `export` |
|-|-|-|
| 2,000 letters of 7 by 7 pixels | under a second | under a second |
| 20,000 letters of 7 by 7 | about 12 seconds | about 25 seconds |
| 31,000 letters of 16 by 16 | about a minute | about two minutes |

`export` also checks each page against each sheet. A folder of 3,000 sheets exports in about a
second with a few pages, but takes most of a minute with a page for each letter.

## What's proved, and what's only tested
A rule that's proved holds for every input, and `stet prove` checks the proof. One that's only
tested has been tried on examples and on random inputs, which `stet test --scripts` runs. In short,
these four things are proved, and the sections below say just how far each proof goes.
- The letters of a line that a game draws from the font description never touch, even diagonally.
- An assembled letter has every pixel of its base and its accents.
- A letter that's too tall is reported, and the description has all of it.
- `missing` finds every character that the font lacks in the text that it has read.

The proofs start from what was read, so they all rely on some jobs that are only tested. Those are
loading a file's text, finding a folder's sheets, reading a sheet's statements and their line
numbers, and spelling a character's name or code in a message. It's proved that no sheet that's
found is skipped.

### The font description
These rules are proved, down to the bytes of the JSON.
- The description has the sheets' ascent and descent, and one entry for each letter that's drawn or
  composed.
- An entry's `rows` and `top` give just that letter's pixels, at their height above the baseline.
- Its `advance` is the one that "Spacing" gives, with or without `digits`.
- Every pair is closed up as far as "Spacing" allows, and no further. `kerning` has each pair that's
  closed up, and no other.
- A game that draws as described above never makes two letters of a line touch, even diagonally,
  whether they're neighbors or not.
- With `digits`, swapping any of the font's digits for others moves no character of that line.
- `digits N` is refused as too small if a digit would run into one of the font's letters, and only
  then.

It's only tested that the fields have the right names, that `rows` has no blank row at the top or
bottom, and that a refusal suggests the right N.

### Accents
These rules are proved.
- A composed letter has just the pixels of its base and its accents, however many are stacked. Each
  accent's pin is on its anchor, and its own anchors move with it.
- A sheet's own recipe is the one that's followed, and a drawn letter is never replaced.
- A recipe that's tried is refused only if its base, an accent or an anchor isn't there.
- An accent that adds no pixel to the letter so far gets a warning, with its name, its letter and
  its place. When `build`, `export` or `preview` does its job, it prints that and exits with 1.

It's only tested that Unicode's recipe and its base are chosen rightly, that each recipe is tried
once its base is ready, and that a font with no mistakes is accepted. Finding overlaps, choosing
between the two warnings and giving a sound accent none are only tested too.

### Tall letters
These rules are proved.
- The letters that are found to be too tall are just those with ink above or below the line.
- When `build`, `export` or `preview` does its job, it prints a warning that names each of them, and
  exits with 1 if there are any.
- The warning for a drawn letter gives that letter's place.

The place for a composed letter, and the number of rows in a warning, are only tested.

### The atlas
These rules are proved.
- No two pictures on a page touch, even diagonally, and none touches the edge. A page has the ink of
  its pictures, and no other.
- Every glyph with ink gets a spot. Packing is refused only if a glyph is too large for a page.
- The numbers for a glyph's `char` line pick out just that letter's pixels from its page, at their
  height above the baseline, and give the advance of `build`.
- The pairs that are found for a letter are just those that can be closed up, each as far as
  "Spacing" allows.

Writing every glyph and pair into the .fnt is only tested, as are the order of packing, the sharing
of spots, the default size and the encoding of the PNGs. It's also only tested that an engine draws
what the preview shows.

### Previews
These rules are proved.
- The positions of letters and boxes keep them apart.
- A line with no box is spaced as it is in a game.
- Painting a line onto its grid loses no pixel. That the grid is large enough is checked on every
  call.

Painting the right letters at those positions, breaking lines and printing the grid are only tested.
So is holding a line with a box still when a digit is swapped.

### Missing characters
These rules are proved.
- The text of a plain file is all its lines, and that of a JSON file with no comments or trailing
  commas is all its strings but the keys.
- The text of a PO file is the strings of its `msgstr`s, apart from the header's. The file is
  refused if a line can't be read, and otherwise only if a string comes before the first keyword.
- The characters that are found to be missing are just those in that text that have no glyph, apart
  from tabs and line breaks. Each gets a row with its count and the first place that it's used.
- `missing` checks every file's text against the font, and exits with 0 only if nothing is missing.

Choosing a format by the file's name is only tested. So is reading a .properties file, an .xml file,
JSON that has comments or trailing commas, or a single line of a PO file. The path that names a JSON
string, the place of a syntax error, the advice and the printing of the rows are only tested too.

### Files
These rules are proved.
- A file is written only after the whole font has compiled, and that file has been found not to be
  one of its sheets.
- An export saves or removes only its .fnt and its pages. It removes the .fnt before it saves any
  page, and saves the new .fnt only after every page.

These are only tested.
- Other fonts' sheets are safe too, within the limits under "Links".
- A link that leaves its folder is refused.
- The path that an export checks for a sheet is the one that it writes.
- A build or an export that does its job saves its files whole.
- After a kill, a power cut or a failing disk, the description is the old one or the new one, and no
  .fnt has the wrong pages. Nor does a .fnt get the wrong pages when two exports run at once.

### How it's tested
The tests in src/commands run the real commands on a simulated machine. Some make random fonts, and
compare the description, the warnings and the preview with a slow model. A small engine loads those
fonts from the exported files, and draws lines from them. The tests beside each module include
random translations in every format. The scripts in test/ run the built program on real links, on
large inputs and on the example above, and read its pages with Python's zlib.
