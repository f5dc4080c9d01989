// A letter or an accent as the artist drew it.

// x grows to the right and y grows upward. The row that stands on the baseline has y = 0.
pub data Point { x: Int, y: Int }

// `width` is the number of columns that were drawn, with or without ink.
pub data Drawing { ink: Set<Point>, width: Size }
