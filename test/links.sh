#!/bin/sh
# Runs the built program, $PROGRAM, on real links, where its limits decide which of them it can read.
set -e
cp -R "$(dirname "$0")/../example/font" font

# Takes the one line that the program has to print as it exits with 2, and then its arguments.
refuses() {
  line=$1
  shift
  code=0
  "$PROGRAM" "$@" > printed 2>&1 || code=$?
  echo "$line" | diff - printed
  [ "$code" = 2 ]
}

# Another font's sheet is safe behind any number of links, even if one is named like the last file.
mkdir other
cp font/latin.sheet other/latin.v2
ln -s latin.v2 other/latin.sheet
next=other/latin.sheet
for out in first second latin.v2 font.json; do
  ln -s "$next" "$out"
  refuses "$out: --out can't be a sheet" build font -o "$out"
  cmp other/latin.v2 font/latin.sheet
  next=$out
done

# A chain with no sheet is followed, whether or not its file is there yet.
next=other/font.json
for out in one two three; do
  ln -s "$next" "$out"
  "$PROGRAM" build font -o "$out" 2> printed
  [ ! -s printed ]
  "$PROGRAM" build font | cmp - other/font.json
  echo >> other/font.json
  next=$out
done

# The system's own links to an open file are written too, as in `-o >(gzip)`.
"$PROGRAM" build font > described
for out in /dev/stdout /dev/fd/1 /dev/fd/3; do
  "$PROGRAM" build font -o "$out" 2>&1 3>&1 | cmp - described
  "$PROGRAM" build font -o "$out" > printed 2>&1 3>&1
  cmp printed described
done

# A link that leaves its folder gets one line, and nothing is changed.
mkdir g game
ln -s ../font/latin.sheet g/latin.sheet
refuses "g/latin.sheet: this link leaves its folder" build g
ln -s ../elsewhere.png game/font_0.png
refuses "game/font_0.png: this link leaves its folder" export font -o game
[ "$(ls -A game)" = font_0.png ]
[ ! -e elsewhere.png ]

# Each folder has a file, v2, and links that lead about in it and out of it.
for folder in g game; do
  mkdir -p "$folder/sub/deep"
  cp font/latin.sheet "$folder/v2"
  ln -s sub/deep "$folder/down"
  ln -s . "$folder/self"
  ln -s ../v2 "$folder/sub/up"
  ln -s ../other "$folder/away"
  ln -s ../other/latin.v2 "$folder/hop"
  ln -s "$folder" "$folder-alias"
done
here=$(pwd -P)

# Each of these takes a link's target, and then "works" or "leaves".
sheet_link() {
  ln -sfn "$1" g/latin.sheet
  if [ "$2" = works ]; then
    "$PROGRAM" build g > printed 2>&1
    "$PROGRAM" build font/latin.sheet | cmp - printed
  else
    for command in "build g -o new" "export g -o new" "preview g a" "missing g g/v2"; do
      refuses "g/latin.sheet: this link leaves its folder" $command
    done
    [ ! -e new ]
  fi
}

page_link() {
  ln -sfn "$1" game/font_0.png
  echo old > game/font.fnt
  if [ "$2" = works ]; then
    "$PROGRAM" export font -o game > printed 2>&1
    [ ! -s printed ]
    [ ! -L game/font_0.png ]
  else
    refuses "game/font_0.png: this link leaves its folder" export font -o game
    [ -L game/font_0.png ]
    [ "$(cat game/font.fnt)" = old ]
  fi
  cmp game/v2 font/latin.sheet
}

for target in v2 ./v2 sub/../v2 sub/up down/../../v2 self//v2; do
  sheet_link "$target" works
  sheet_link "$here/g/$target" works
  page_link "$target" works
  page_link "$here/game/$target" works
done

for target in .. ../gone ../other/latin.v2 sub/../../gone self/../gone away/latin.v2 hop; do
  sheet_link "$target" leaves
  sheet_link "$here/g/$target" leaves
  page_link "$target" leaves
  page_link "$here/game/$target" leaves
done

# A page's link may leave and come back, but a sheet's may not.
for way_out in .. sub/../.. self/..; do
  sheet_link "$way_out/g/v2" leaves
  page_link "$way_out/game/v2" works
done

# An absolute link may reach the folder by another name.
page_link "$here/game-alias/v2" works
ln -s v2 game/bold.sheet
ln -sfn "$here/game-alias/current" game/font_0.png
for sheet in bold.sheet new.sheet; do
  ln -sfn "$sheet" game/current
  refuses "game/font_0.png: an exported file can't be a sheet" export font -o game
done
ln -sfn "$here/g-alias/v2" g/latin.sheet
"$PROGRAM" build g-alias > printed
sheet_link "$here/other/latin.v2" leaves

# These are found to leave only by following them. Each is a link, and then a command that meets it.
ln -sfn "$here/other/g/v2" g/latin.sheet
ln -sfn "$here/other/latin.v2" game/font_0.png
for run in "g/latin.sheet build g" "game/font_0.png export font -o game" \
  "game/hop export game/hop -o game"; do
  code=0
  "$PROGRAM" ${run#* } 2> printed || code=$?
  [ "$code" = 2 ]
  [ "$(tail -n 1 printed)" = "${run%% *}: this link leaves its folder" ]
done
