# Notes

## Rules that must always hold
1. The ink of two letters on a line never touches, even diagonally.
2. Each pair sits as close as its shapes and the font's settings allow.
3. With `digits`, a pair that has a digit isn't closed up at all, and swapping one of the font's
   digits for another moves no other character of an unbroken line.
4. An assembled letter has every pixel of its base and of its accents, and no others. With Unicode's
   recipe, that base is the most complete letter in the font.
5. An accent that can't be seen as it's put on is always reported, though a later one may cover it.
6. A letter that goes above or below the line is reported, and is never clipped.
7. Every character that a translation uses and the font lacks is listed, and no other, whether it's
   written plainly or by one of the escapes in README.md.
8. A mistake in a sheet is reported with its place, and a failed build leaves the last good font
   description as it was.
9. No build or export harms a sheet, whether or not it fails, and through any number of links.
10. An engine that draws a line from an exported .fnt and its pages shows exactly the pixels that
    `preview` shows, if the font has its characters and the line has no tab or line break.
11. No two pictures on a page touch, even diagonally, and none touches the edge.
12. An export never leaves its own .fnt with the wrong pages.

## Other rules
These are the ones that neither SPEC.md nor README.md gives.

### Reading files
- Sheets and translations have to be UTF-8, with or without a byte-order mark.
- Lines end with LF or CR LF. A sheet or a PO file is refused if one ends with CR alone. In a plain
  file, a CR alone needs no glyph, and doesn't count in line numbers.
- A folder's sheets are read in order of name, and its hidden files and subfolders are left out with
  no warning. The order of sheets and statements matters only to the order of samples and messages.
- A character or an accent can be defined only once. A setting may be repeated with the same value,
  and is at most 1000.
- Nothing marks the end of a strip, so a sheet that's cut short below a baseline still builds.

### Composing
- A letter that can't be composed is a mistake in the sheet, so nothing is written.
- The chosen base needs the anchor, and an anchor takes one accent. No other base is tried, even if
  the chosen one lacks the anchor or can't be composed. So adding a letter, even on the advice of
  `missing`, can change another's base and get the font refused.
- `compose` copies a whole letter to its duplicate code, as from Å to U+212B, but never from one.
- An accent that overlaps other ink is reported, unless it goes on the middle anchor. One that
  doesn't get that warning, and adds no pixel to the letter as assembled so far, is reported as
  adding no ink. Either way the letter is still written, and the warning is at its `compose`.

### Height and spacing
- A letter is too tall even if it would fit when moved up or down. `missing` doesn't report it.
- Lines aren't kept apart from each other. Ink in one line's lowest row can touch ink in the next
  one's highest, unless the ascent has a row to spare.
- One blank column after a digit is enough, whatever the gap, and there's no warning of that.
- Whether `digits` is too small goes by the shapes of the font's own letters, and not by widths. So a
  slanted digit may reach past its advance, and one with no ink may be any width.
- Every glyph moves the pen, so a separate accent doesn't sit on the letter before it.

### Exporting and saving
- A glyph with no ink takes no room on a page, so it's never too large for one. An export that's
  refused for a large glyph reports just those glyphs, in order of code, and no warnings.
- A page's blank pixels are transparent black.
- An export is refused if there's a folder in the place of its .fnt or a page.
- Exports to one folder take turns, so one is refused on a disk that can't lock a folder.
- The .fnt is a new file each time, with the usual permissions.
- A build or an export that's killed may leave a temporary file, which the next one removes.

### Previews
- Each run of spaces in a `sample` counts as one, and a preview drops a sentence's blank lines.
- A missing character is drawn as a box, which moves right if any of the font's digits could reach
  it.
- A preview grows to show a tall letter whole, and never breaks a word. A break drops one space, and
  any others may run past the width. So may a digit that reaches past the line's last letter, and
  it's drawn whole.

### Translations
- Translations and sentences aren't normalized, since a game may not do that. So an e that's followed
  by a combining accent needs a glyph for that accent. Invisible characters are listed too.
- `missing` prints no list if any of its files can't be read.
- JSON may have comments and repeated keys, and may nest 100 deep. A slash that starts no whole
  comment is a syntax error. Its place is a line and a column, or on the first line a byte, counted
  from 0 after any byte-order mark.
- Half of a surrogate pair counts as U+FFFD in JSON. In a .properties or .xml file it names no
  character, and nor does an escape above U+10FFFF. An .xml file has no pairs. The u of `\u` and the
  x of `&#x` are lowercase.
- A PO file's header is left out, and only the first entry can be the header.
- A line of a PO file holds one string, with nothing after it. Any other is refused, even if gettext
  allows it: a comment after a string, two strings on a line, or a keyword on a line by itself. So
  are octal and hex escapes.
