#!/bin/sh
# Runs the built program, $PROGRAM, on 2,000 letters, which make four million pairs, and on
# translations of 200,000 lines and of one very long line.
set -e

# The letters are 7 by 7, with random ink, and have the codes from U+4E00 up.
awk 'BEGIN {
  print "ascent 7\ndescent 0\nletters space\n.. <"
  for (strip = 0; strip < 100; strip++) {
    printf "letters"
    for (i = 0; i < 20; i++) printf " U+%X", 19968 + strip * 20 + i
    for (row = 0; row < 7; row++) {
      printf "\n"
      for (cell = 0; cell < 140; cell++) {
        printf "%s%s", (cell % 7 ? "" : " "), (rand() < 0.4 ? "#" : ".")
      }
    }
    print " <"
  }
}' > large.sheet

"$PROGRAM" build large.sheet -o large.json
[ "$(grep -c '"char"' large.json)" = 2001 ]

"$PROGRAM" export large.sheet -o one --size 4096
[ "$(grep -c '^char ' one/font.fnt)" = 2001 ]
"$PROGRAM" export large.sheet -o many --size 32
[ "$(grep -c '^page ' many/font.fnt)" = "$(ls many | grep -c png)" ]

awk 'BEGIN { for (i = 0; i < 200000; i++) print "一丁七 万丈三 上下不 与丐丑"; print "é" }' > large.txt
code=0
"$PROGRAM" missing large.sheet large.txt > listing || code=$?
[ "$code" = 1 ]
grep -qF 'large.txt: 1 character is missing' listing
grep -qF 'line 200001' listing

# Each of these is one line, with a million broken escapes and then a sound one.
awk 'BEGIN { for (i = 0; i < 1000000; i++) printf "&#1"; print "&#x20AC;" }' > large.xml
awk 'BEGIN { for (i = 0; i < 1000000; i++) printf "\\u1"; print "\\u20ac" }' > large.properties
code=0
"$PROGRAM" missing large.sheet large.xml large.properties > listing || code=$?
[ "$code" = 1 ]
[ "$(grep -c 'U+20AC  €  1 use  *line 1' listing)" = 2 ]
[ "$(grep -c '1,000,000 uses' listing)" = 6 ]

"$PROGRAM" preview large.sheet --width 30 "$(head -n 2000 large.txt | tr '\n' ' ')" > picture
[ "$(grep -c '<$' picture)" = 8000 ]

# Each digit is 999 pixels wide, and is measured against every letter.
awk 'BEGIN {
  print "digits 1000\nletters 0"
  for (x = 0; x < 999; x++) printf "#"
  print " <"
  for (digit = 1; digit <= 9; digit++) print "compose " digit " = 0"
}' >> large.sheet
"$PROGRAM" build large.sheet -o large.json
[ "$(grep -c '"advance":1000,.*"kerning":{}' large.json)" = 10 ]
"$PROGRAM" preview large.sheet 0123456789 > picture
[ "$(awk '/<$/ { print length($1) }' picture)" = 9999 ]
