# Notes

## Rules that must always hold
1. The ink of two letters on a line never touches, even diagonally.
2. Each pair sits as close as its shapes and the font's settings allow. With `digits`, a pair that
   has a digit isn't closed up at all.
3. An assembled letter has every pixel of its base and of its accents, and no others. An accent that
   can't be seen as it's put on is always reported, though a later one may cover it.
4. A letter that goes above or below the line is reported, and is never clipped.
5. Every character that a translation uses and the font lacks is listed, and no other, whether it's
   written plainly or by one of the escapes in README.md.
6. A mistake in a sheet is reported with its place, and a failed build harms neither the sheets nor
   the last good font description.
7. An engine that draws a line from an exported .fnt and its pages shows exactly the pixels that
   `preview` shows, if the font has its characters and the line has no tab or line break.
8. No two pictures on a page touch, even diagonally, and none touches the edge.
9. An export never leaves its .fnt with the wrong pages. A .fnt under another name isn't covered.
10. With `digits`, swapping one of the font's digits for another moves no other character of an
    unbroken line.
11. No build or export harms a sheet, through any number of links.
12. Unicode's recipe starts from the most complete letter in the font, and keeps every pixel of it.

## Other rules
- The font description is one JSON file. The only other format is the BMFont that `export` writes.
- A pair closes up by at most half of either letter's advance. Otherwise a full stop could slide so
  far under a T that the letters on either side of it met.
- Lines aren't kept apart from each other. Ink in one line's lowest row can touch ink in the next
  one's highest, unless the ascent has a row to spare.
- A letter is too tall if it has ink above the ascent or below the descent, even if it would fit
  when moved. `build`, `export` and `preview` write it whole, report it and exit with 1. `missing`
  doesn't report it.
- An accent that overlaps other ink is reported, unless it goes on the middle anchor. One that
  doesn't get that warning, and adds no pixel to the letter as assembled so far, is reported as
  adding no ink. Either way the letter is still written, and the warning is at its `compose`.
- Nothing marks the end of a strip, so a sheet that's cut short below a baseline still builds.
- A letter that can't be composed is a mistake in the sheet, so nothing is written.
- A character or an accent can be defined only once. A setting may be repeated with the same value,
  and is at most 1000.
- The order of sheets and statements matters only to the order of samples and messages. A folder's
  sheets are read by name, whatever the case of their ending, and its hidden files and subfolders
  are left out.
- Unicode's recipe starts from the most complete letter in the font, so ớ is made from ơ if there is
  one. Among equally complete bases, a drawn one comes first, then one with the sheet's own recipe,
  then any other. A tie after that goes by Unicode's order of accents, which puts ẹ before ê, and
  then to the lowest code. The advice from `missing` follows the same choice.
- `compose` copies a whole letter to its duplicate code, as from Å to U+212B, but never from one.
- The chosen base needs the anchor, and an anchor takes one accent. No other base is tried, even if
  the chosen one lacks the anchor or can't be composed. So adding a letter, even on the advice of
  `missing`, can change another's base and get the font refused.
- A letter with no ink keeps the width that it was drawn with, and its advance includes the gap,
  unless `digits` sets it.
- A `digits` that's too small is refused, and isn't widened. One blank column after a digit is
  enough, whatever the gap.
- Whether `digits` is too small goes by the shapes of the font's own letters, and not by widths. So a
  slanted digit may reach past its advance, and one with no ink may be any width. A preview's box
  isn't one of those letters, so it moves right if any of the font's digits could reach it.
- `--out` can't lead to one of the font's sheets, or by way of any name that ends in .sheet, in any
  case. Nor can any file that `export` would write, whose refusal calls it "an exported file".
- A glyph with no ink takes no room on a page, so it's never too large for one. An export that's
  refused for a large glyph reports just those glyphs, in order of code, and no warnings.
- A page's blank pixels are transparent black.
- Exports to one folder take turns, so one is refused on a disk that can't lock a folder.
- The .fnt is a new file each time, with the usual permissions.
- A link in the place of a .fnt or a page is replaced, and what it led to is left alone. The export
  is refused if there's a folder in that place.
- Sheets and translations have to be UTF-8, with or without a byte-order mark.
- Lines end with LF or CR LF. A sheet or a PO file is refused if one ends with CR alone. In a plain
  file, a CR alone needs no glyph, and doesn't count in line numbers.
- Translations and sentences aren't normalized, since a game may not do that. So an e that's followed
  by a combining accent needs a glyph for that accent. Invisible characters are listed too.
- Every glyph moves the pen, so a separate accent doesn't sit on the letter before it. `missing`
  advises NFC for those that README.md lists, even where that has no such letter.
- JSON may have comments and repeated keys, and may nest 100 deep. A slash that starts no whole
  comment is a syntax error. Its place is a line and a column, or on the first line a byte, counted
  from 0 after any byte-order mark.
- Half of a surrogate pair in a JSON string counts as U+FFFD.
- A build or an export that's killed may leave a temporary file, which the next one removes.
- In a .properties or .xml file, an escape names no character if it's half of a surrogate pair or is
  above U+10FFFF. Only .properties files have pairs. The u of `\u` and the x of `&#x` are lowercase.
- A PO file's header is left out, and only the first entry can be the header. No msgid is checked,
  even where its msgstr is empty and gettext would show it.
- A line of a PO file holds one string, with nothing after it. Any other is refused, even if gettext
  allows it: a comment after a string, two strings on a line, or a keyword on a line by itself. So
  are octal and hex escapes.
- `missing` prints no list if any of its files can't be read.
- Each run of spaces in a `sample` counts as one, and a preview drops a sentence's blank lines.
- A preview draws a box for a missing character and a space for a tab. It grows to show a tall letter
  whole, and never breaks a word. A break drops one space, and any others may run past the width.
  So may a digit that reaches past the line's last letter, and it's drawn whole.
