Dove? Lì, però...
