# pixelfont

Compiles text sheets of letters, drawn in dots and hashes, into a pixel font.
