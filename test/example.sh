#!/bin/sh
# Runs each command of the built program, $PROGRAM, on the example font.
set -e
example=$(dirname "$0")/../example

"$PROGRAM" build "$example/font" -o font.json
grep -qF '"char":"é","code":233,"advance":5,"top":8,"rows":["..#.",".#..","....",".##.",' font.json
"$PROGRAM" build "$example/font" | cmp - font.json

# --out may be a link to standard output, whether that's a pipe or a file.
ln -s /dev/stdout piped
"$PROGRAM" build "$example/font" -o piped | cmp - font.json
"$PROGRAM" build "$example/font" -o piped > redirected
cmp redirected font.json

"$PROGRAM" export "$example/font" -o game
"$PROGRAM" export "$example/font" | cmp - game/font.fnt

# A link that leaves the folder is refused before anything is changed, wherever it leads.
cp -R "$example/font" sheets
cp game/font.fnt earlier.fnt
for target in ../sheets/latin.sheet ../font.json; do
  ln -sf "$target" game/font_0.png
  code=0
  "$PROGRAM" export sheets -o game 2> /dev/null || code=$?
  [ "$code" = 2 ]
  [ -L game/font_0.png ]
  cmp game/font.fnt earlier.fnt
done
diff -r "$example/font" sheets

"$PROGRAM" preview "$example/font" --blocks > samples
grep -qF 'Zażółć gęślą jaźń!' samples

"$PROGRAM" preview "$example/font" 'Tęł.' > picture
diff - picture <<'END'
Tęł.
.............
.............
.............
#####.....#..
..#.......#..
..#..##...##.
..#.#..#..#..
..#.####.##..
..#.#.....#..
..#..###..#.# <
......#......
......##.....

END

code=0
"$PROGRAM" missing "$example/font" "$example"/translations/* > listing || code=$?
[ "$code" = 1 ]
[ "$(awk '/U\+/ { printf "%s", $2 }' listing)" = 'ů€ìò' ]
