#!/bin/sh
# Runs the built program, $PROGRAM, on real links, where its limits decide which of them it can read.
set -e
cp -R "$(dirname "$0")/../example/font" font

# Takes the one line that the program has to print as it exits with 2, and then its arguments.
refuses() {
  line=$1
  shift
  code=0
  "$PROGRAM" "$@" > printed 2>&1 || code=$?
  echo "$line" | diff - printed
  [ "$code" = 2 ]
}

# Another font's sheet is safe behind any number of links, even if one is named like the last file.
mkdir other
cp font/latin.sheet other/latin.v2
ln -s latin.v2 other/latin.sheet
next=other/latin.sheet
for out in first second latin.v2 font.json; do
  ln -s "$next" "$out"
  refuses "$out: --out can't be a sheet" build font -o "$out"
  cmp other/latin.v2 font/latin.sheet
  next=$out
done

# A chain with no sheet is followed, whether or not its file is there yet.
next=other/font.json
for out in one two three; do
  ln -s "$next" "$out"
  "$PROGRAM" build font -o "$out" 2> printed
  [ ! -s printed ]
  "$PROGRAM" build font | cmp - other/font.json
  echo >> other/font.json
  next=$out
done

# A link that leaves its folder gets one line, and nothing is changed.
mkdir g game
ln -s ../font/latin.sheet g/latin.sheet
refuses "g/latin.sheet: this link leaves its folder" build g
ln -s ../elsewhere.png game/font_0.png
refuses "game/font_0.png: this link leaves its folder" export font -o game
[ "$(ls -A game)" = font_0.png ]
[ ! -e elsewhere.png ]
