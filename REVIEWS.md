# Reviews
Bugs 1 to 4 below have been fixed, and so has the refusal of a link that leaves its folder. The owner
has settled the other points as they stand.

## 2027-01-07, at 5ebd6bc

### Bugs, worst first
**1. `build -o` destroys another font's sheet, if it's reached by a link and is a link itself.**

    mkdir other
    cp example/font/latin.sheet other/latin.v2
    ln -s latin.v2 other/latin.sheet      # `tmp/main build other` works
    ln -s other/latin.sheet font.json
    tmp/main build example/font -o font.json

It should say "--out can't be a sheet" and exit with 2, as it does for `-o other/latin.sheet`.
NOTES.md says that `--out` can't lead "to any .sheet or .SHEET file, even by a link". It printed
nothing and exited with 0. other/latin.sheet now holds the JSON, and its drawings are lost.

**2. `missing` says to draw some separate accents, where it should advise NFC.**

    printf 'ascent 1\ndescent 0\nletters か が\n# # <\n' > ja.sheet
    printf 'か\343\202\231\n' > ja.txt    # が, saved as か and U+3099
    tmp/main missing ja.sheet ja.txt

The row for U+3099 should end with "a separate accent: save the text as NFC", as one for U+0301 does.
NOTES.md promises that advice for a separate accent, and README.md calls U+3099 an accent. Saved as
NFC, this text lacks nothing. The program said "draw it", which would put the mark beside か, and
leave the font's が unused. It said the same of U+309A, and of the Arabic hamza U+0654.

### For the owner to decide
README.md or NOTES.md allows each of these, but it could hurt a user. Each was tried.
- **`missing` can pass a file whose text the font can't draw.** With a font of just ASCII, it says
  "nothing is missing" for `5 \u20ac` in an Android strings.xml or in a .yaml file, for `&nbsp;` in an
  .xml file, and for `msgid "Café"` with an empty `msgstr`. Should it read these, or warn of them?
- **A large font takes minutes, even with kerning off.** With `tuck 0` and 31,172 letters of 16 by 16,
  as for Chinese and Korean, `build` took 62 s, and `export` took 110 s to write no pairs. `preview`
  reads that font in 0.6 s. Should `tuck 0` be that quick too?
- **A later accent on the middle anchor can hide an earlier one, with no warning.** If `bar` covers
  all of `dot`, then `a + dot + bar` is the same as `a + bar`, and the exit code is 0. With
  `a + bar + dot` it's 1. Is this "an accent that can't be seen", in rule 3 of NOTES.md?
- **`digits` can undercut `gap`, with no warning.** With `gap 3`, `digits 2` and letters one pixel
  wide, `a11a` is drawn as `#...#.#.#`. This is already an open question in NOTES.md.
- **Sheets in a subfolder are left out, with no warning.** With the example's accents.sheet in one,
  the font builds without its accented letters, and the exit code is 0.
- **A folder's link to a shared sheet is refused in a programmer's words.** The message tells the
  artist to edit package.stet, or to use `Path.any_links`.

No page mentions these two: a `sample` has each run of spaces cut to one, and `preview` drops a
sentence's blank lines.

### Tried, with no bug found
- 4,000 random fonts against a new model in Python, most with `digits`, and with blank, slanted, tall
  and stacked letters. It checked the JSON, the .fnt and its pages, previews with boxes and breaks,
  the number of warnings, and the N that a refusal suggests.
- Following the advice of `missing` for 995 characters that Unicode gives parts.
- 8,000 damaged sheets and translations, with no panic. JSON with comments, CR alone, a byte-order
  mark or 100 levels, PO plurals, a catalog or a sheet given twice, and sentences that look like options.
- Pipes as input, and the program piped into itself. Hard links, single links, dangling links, devices
  and very long names as output. Four exports at once to a new folder, 20 times.
- A font of 3,000 sheets, a million JSON strings, every Unicode character, and 40,000 warnings sent to
  a slow reader.

## 2027-01-07, a second review, at 32d3900
The code hasn't changed since the review above, so its two bugs are still open. Both are worse than
the two here.

### Bugs, worst first
**3. A Hebrew letter with two marks ignores the more complete letter that the artist drew.**

    printf 'ascent 2\ndescent 0\nletters U+05E9 U+FB49\nt. t...\n#m #..# <\n' > he.sheet
    printf 'accents top U+05C1\n*\naccents middle U+05BC\n*\ncompose U+FB2C\n' >> he.sheet
    tmp/main build he.sheet

Unicode makes U+FB2C from U+FB49, a shin with a dagesh, and the dot U+05C1. README.md says that
letters with several accents "start from the most complete letter in the font". So its rows should be
`["#...","#..#"]`, the drawn U+FB49 with a dot. The program made it from the plain shin, U+05E9, as
`["#.","##"]`, and exited with 0. A font with U+FB49 and no plain shin is refused for needing that
letter, and `missing` gives the same advice.

Few letters are affected. U+FB2C also ignores a drawn U+FB2A, and U+FB2D ignores U+FB2B and U+FB49.
Nine musical notes do the same, such as U+1D160 with U+1D15F. So do 22 characters when the base is
drawn at its duplicate code, such as U+1FB4 with ά at U+1F71, or U+01FA with Å at U+212B.

**4. For a comment that isn't closed, `missing` says that comments aren't allowed.**

    printf '{"a": "b"} /* note\n' > a.jsonc
    tmp/main missing example/font a.jsonc

It's right to exit with 2, but it should report a syntax error or an unfinished comment, since
NOTES.md says that "JSON may have comments". It said "must be JSON, which doesn't allow comments, but
has a '/' at byte 11", which tells a translator to take out comments that are fine. It says the same
when `/` is typed for `//`.

### For the owner to decide
Each was tried, and could hurt a user, though no page clearly rules it out.
- **A sheet that's cut short can lose its descenders, with no warning.** The first 32 lines of
  example/font/latin.sheet build with exit code 0, and g and j have no tails. Nothing marks the end
  of a strip, so the program can't tell. Should something?
- **A .fnt that's reached by a link is left with the wrong page.** Export with `--name ui`, rename
  ui.fnt to real.fnt, link ui.fnt to it, and export a smaller font. The link is replaced, as NOTES.md
  says. But real.fnt still describes a ui_0.png of 128 pixels, and that's now a new page of 64. Does
  rule 9 cover that file?
- **Following the advice of `missing` can break a font that built.** Draw α and ᾳ with top anchors,
  and the accents U+0313 and acute, and write `compose ᾄ`. For ἄ, `missing` says "compose ἄ". Then ᾄ
  starts from ἄ, and the build fails for lack of the accent U+0345.
- **More files pass `missing` with an escaped €,** beyond those in the review above: `&#8364;` in an
  .xlf or a .resx file, which are XML, `\U20AC` in a .strings file, and `\u20ac` in JSON that's piped
  to /dev/stdin.
- **`missing` says to draw some characters that a player shouldn't see.** It lists U+FFFD for a JSON
  string with half an emoji, `"\ud83d"`, and a dash that's only in an .arb file's `description`.
- **A link that stays in the font's folder is refused, if it goes by `..`.** In a folder f, a link
  from a.sheet to ../f/a.v2 is said to point outside. An absolute link to the same file works.

### Tried, with no bug found
- 1,500 random fonts without `digits`, against the program as it was before that setting, at 74008cb.
  `build`, `export` and `preview` printed the same bytes and gave the same exit codes.
- All 472 pairs in Unicode 14 of a character and an accented base that it could start from. The drawn
  base was used in all but the 35 of bug 3.
- SIGINT, SIGTERM, SIGHUP, SIGKILL and a limit on file size, partway through `build` and `export`. The
  old description stayed, no .fnt had the wrong pages, and the next run removed the temporary file.
- A sheet replaced while an export waited for its folder. A pipe, a looping link or a link to a folder
  in the place of a .fnt or a page. Paths with `.`, `..` or a last slash, a sheet whose name isn't
  UTF-8, and a full disk on standard output.
- Letters and accents named `<`, `=` and `+`, a font with no letters, an accent on a space, no-break
  spaces in samples, JSON strings that look like comments, and fuzzy and obsolete PO entries.
- Settings of 1000 with glyphs of about 1,000 pixels a side, a chain of 10,000 recipes, a sample of a
  million characters, and catalogs of 300,000 entries. Each took under a second. Exporting 3,000
  sheets took 1 s with `--size 256`, and 33 s with a page for each letter.
