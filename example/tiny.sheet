// A line has 6 rows above the baseline, and 1 below it.
ascent 6
descent 1

letters T   e   p   .
        ### ... ... .
        .#. .t. ... .
        .#. ### ##. .
        .#. ##. #.# .
        .#. .## ##. # <
        ... ... #.. .

accents top acute
            .#
            #.
            +.

compose é
