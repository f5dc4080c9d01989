# Notes

## Open questions
SPEC.md is a short brief, so these were decided here. The owner may want them otherwise.

- **Which format does the game read?** The brief names none. The font description is one JSON file.
- **Should a letter that's too tall stop the build?** It doesn't. The letter is written whole, it's
  reported, and the command exits with 1.
- **How close is too close?** Shapes alone would let a full stop slide so far under a T that the
  letters on either side of it met. So a pair closes up by at most half of either letter's advance.

## Rules that must always hold
1. The ink of two letters on a line never touches, even diagonally.
2. Each pair sits as close as its shapes and the font's settings allow.
3. An assembled letter has every pixel of its base and of its accents, and no others.
4. A letter that goes above or below the line is reported, and is never clipped.
5. Every character that a translation uses and the font lacks is listed, and no other.
6. A mistake in a sheet is reported with its place, and a failed build harms neither the sheets nor
   the last good font description.
