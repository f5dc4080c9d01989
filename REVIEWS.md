# Reviews

## 2027-01-07, at 5ebd6bc

### Bugs, worst first
**1. `build -o` destroys another font's sheet, if it's reached by a link and is a link itself.**

    mkdir other
    cp example/font/latin.sheet other/latin.v2
    ln -s latin.v2 other/latin.sheet      # `tmp/main build other` works
    ln -s other/latin.sheet font.json
    tmp/main build example/font -o font.json

It should say "--out can't be a sheet" and exit with 2, as it does for `-o other/latin.sheet`.
NOTES.md says that `--out` can't lead "to any .sheet or .SHEET file, even by a link". It printed
nothing and exited with 0. other/latin.sheet now holds the JSON, and its drawings are lost.

**2. `missing` says to draw some separate accents, where it should advise NFC.**

    printf 'ascent 1\ndescent 0\nletters か が\n# # <\n' > ja.sheet
    printf 'か\343\202\231\n' > ja.txt    # が, saved as か and U+3099
    tmp/main missing ja.sheet ja.txt

The row for U+3099 should end with "a separate accent: save the text as NFC", as one for U+0301 does.
NOTES.md promises that advice for a separate accent, and README.md calls U+3099 an accent. Saved as
NFC, this text lacks nothing. The program said "draw it", which would put the mark beside か, and
leave the font's が unused. It said the same of U+309A, and of the Arabic hamza U+0654.

### For the owner to decide
README.md or NOTES.md allows each of these, but it could hurt a user. Each was tried.
- **`missing` can pass a file whose text the font can't draw.** With a font of just ASCII, it says
  "nothing is missing" for `5 \u20ac` in an Android strings.xml or in a .yaml file, for `&nbsp;` in an
  .xml file, and for `msgid "Café"` with an empty `msgstr`. Should it read these, or warn of them?
- **A large font takes minutes, even with kerning off.** With `tuck 0` and 31,172 letters of 16 by 16,
  as for Chinese and Korean, `build` took 62 s, and `export` took 110 s to write no pairs. `preview`
  reads that font in 0.6 s. Should `tuck 0` be that quick too?
- **A later accent on the middle anchor can hide an earlier one, with no warning.** If `bar` covers
  all of `dot`, then `a + dot + bar` is the same as `a + bar`, and the exit code is 0. With
  `a + bar + dot` it's 1. Is this "an accent that can't be seen", in rule 3 of NOTES.md?
- **`digits` can undercut `gap`, with no warning.** With `gap 3`, `digits 2` and letters one pixel
  wide, `a11a` is drawn as `#...#.#.#`. This is already an open question in NOTES.md.
- **Sheets in a subfolder are left out, with no warning.** With the example's accents.sheet in one,
  the font builds without its accented letters, and the exit code is 0.
- **A folder's link to a shared sheet is refused in a programmer's words.** The message tells the
  artist to edit package.stet, or to use `Path.any_links`.

No page mentions these two: a `sample` has each run of spaces cut to one, and `preview` drops a
sentence's blank lines.

### Tried, with no bug found
- 4,000 random fonts against a new model in Python, most with `digits`, and with blank, slanted, tall
  and stacked letters. It checked the JSON, the .fnt and its pages, previews with boxes and breaks,
  the number of warnings, and the N that a refusal suggests.
- Following the advice of `missing` for 995 characters that Unicode gives parts.
- 8,000 damaged sheets and translations, with no panic. JSON with comments, CR alone, a byte-order
  mark or 100 levels, PO plurals, a catalog or a sheet given twice, and sentences that look like options.
- Pipes as input, and the program piped into itself. Hard links, single links, dangling links, devices
  and very long names as output. Four exports at once to a new folder, 20 times.
- A font of 3,000 sheets, a million JSON strings, every Unicode character, and 40,000 warnings sent to
  a slow reader.
