// Capitals are 7 rows high, which leaves 3 rows for an accent and the gap below it.
ascent 10
descent 2

letters A     B     C     D     E    F    G     H     I   J    K     L    M
        ..t.. ..... ..t.. ..... .t.. .... ..... ..... .t. .... ..... .... .....
        .###. ####. .###. ####. #### #### .###. #...# ### ...# #...# #... #...#
        #...# #...# #...# #...# #... #... #...# #...# .#. ...# #..#. #... ##.##
        #...# #...# #.... #...# #... #... #.... #...# .#. ...# #.#.. #... #.#.#
        ##### ####. #.... #...# ###. ###. #..## ##### .#. ...# ##... M... #.#.#
        #...# #...# #.... #...# #... #... #...# #...# .#. ...# #.#.. #... #...#
        #...# #...# #...# #...# #... #... #...# #...# .#. #..# #..#. #... #...#
        #...O ####. .#B#. ####. ###O #... .#### #...# ### .##. #...# #### #...# <

letters N     O     P     Q     R     S     T     U     V     W     X     Y     Z
        ..t.. ..t.. ..... ..... ..t.. ..t.. ..... ..t.. ..... ..... ..... ..t.. ..t..
        #...# .###. ####. .###. ####. .#### ##### #...# #...# #...# #...# #...# #####
        ##..# #...# #...# #...# #...# #.... ..#.. #...# #...# #...# #...# #...# ....#
        ##..# #...# #...# #...# #...# #.... ..#.. #...# #...# #...# .#.#. .#.#. ...#.
        #.#.# #...# ####. #...# ####. .###. ..#.. #...# #...# #.#.# ..#.. ..#.. ..#..
        #..## #...# #.... #.#.# #.#.. ....# ..#.. #...# .#.#. #.#.# .#.#. ..#.. .#...
        #..## #...# #.... #..#. #..#. ....# ..#.. #...# .#.#. ##.## #...# ..#.. #....
        #...# .###. #.... .##.# #...# ####. ..#.. .###. ..#.. #...# #...# ..#.. ##### <

letters a    b    c    d    e    f   g    h    i j  k    l m     n
        .... #... .... ...# .... .## .... #... # .# #... # ..... ....
        .t.. #... .t.. ...# .t.. #.. .... #... . .. #... # ..... .t..
        .##. ###. .### .### .##. ### .### ###. # .# #..# # ####. ###.
        ...# #..# #... #..# #..# #.. #..# #..# # .# #.#. M #.#.# #..#
        .### #..# #... #..# #### #.. #..# #..# # .# ##.. # #.#.# #..#
        #..# #..# #... #..# #... #.. #..# #..# # .# #.#. # #.#.# #..#
        .##O ###. .#B# .### .##O #.. .### #..# # .# #..# # #.#.# #..# <
        .... .... .... .... .... ... ...# .... . .# .... . ..... ....
        .... .... .... .... .... ... .##. .... . #. .... . ..... ....

letters o    p    q    r   s    t   u    v     w     x    y    z    ı ß
        .... .... .... ... .... ... .... ..... ..... .... .... .... . .##.
        .t.. .... .... .t. .t.. .#. .t.. ..... ..... .... .t.. .t.. t #..#
        .##. ###. .### #.# .### ### #..# #...# #...# #..# #..# #### # #.#.
        #..# #..# #..# ##. #... .#. #..# #...# #...# #..# #..# ...# # #..#
        #..# #..# #..# #.. .##. .#. #..# .#.#. #.#.# .##. #..# .##. # #..#
        #..# #..# #..# #.. ...# .#. #..# .#.#. #.#.# #..# #..# #... # #..#
        .##. ###. .### #.. ###. ..# .### ..#.. .#.#. #..# .### #### # #.#. <
        .... #... ...# ... .... ... .... ..... ..... .... ...# .... . ....
        .... #... ...# ... .... ... .... ..... ..... .... .##. .... . ....

letters 0    1   2    3    4    5    6    7    8    9
        .##. .#. .##. ###. #..# #### .##. #### .##. .##.
        #..# ##. #..# ...# #..# #... #... ...# #..# #..#
        #..# .#. ...# ...# #..# ###. #... ...# #..# #..#
        #..# .#. ..#. .##. #### ...# ###. ..#. .##. .###
        #..# .#. .#.. ...# ...# ...# #..# ..#. #..# ...#
        #..# .#. #... ...# ...# ...# #..# .#.. #..# ...#
        .##. ### #### ###. ...# ###. .##. .#.. .##. .##. <

letters space . ,  : ! ?    ' -   ¡ ¿
        ..    . .. . # ###. # ... . ....
        ..    . .. . # ...# # ... . ....
        ..    . .. . # ...# . ... # ..#.
        ..    . .. # # .##. . ... . ....
        ..    . .. . # .#.. . ### # ..#.
        ..    . .. . . .... . ... # .##.
        ..    # .# # # .#.. . ... # #... <
        ..    . #. . . .... . ... # #...
        ..    . .. . . .... . ... # .###

sample The quick brown fox jumps over the lazy dog.
