// Each accent's pin (+ or *) is placed on the letter's anchor.
accents top acute grave circumflex caron diaeresis tilde dot_above
            .#    #.    .#.        #.#   ...       .##.# .
            #.    .#    #.#        .#.   #.#       #.##. #
            +.    +.    .+.        .+.   .+.       .+... +

accents bottom cedilla
               .+
               .#
               ##

accents ogonek ogonek
               .+
               #.
               ##

accents middle stroke
               ..#
               .*.
               #..

compose á à â ä ã ą ç ć č é è ê ë ę ě í î ï ń ñ ó ô ö õ ř ś š ú ù û ü ý ź ż ž
compose Á À Â Ä Ã Ą Ç Ć Č É È Ê Ë Ę Ě Í Î Ï Ń Ñ Ó Ô Ö Õ Ř Ś Š Ú Ù Û Ü Ý Ź Ż Ž

// Unicode doesn't say what these are made of.
compose ł = l + stroke
compose Ł = L + stroke
compose U+00A0 = space

sample Zażółć gęślą jaźń!
sample ¿Qué tal, señor? Ça va, naïve Zoë.
