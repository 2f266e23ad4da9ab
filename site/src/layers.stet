// The four layers of wind, from the lowest to the highest, and how each one's clouds look.

// Each outline is an SVG path about 80 units wide, drawn round the origin.
const lumpy_heap = "M -22 18 a 13 13 0 0 1 -5 -25 a 15 15 0 0 1 22 -11 a 14 14 0 0 1 25 7 a 15 15 0 0 1 3 29 a 15 15 0 0 1 -22 2 a 16 16 0 0 1 -23 -2 Z"
const three_bars = "M -26 -19 h 38 a 5 5 0 0 1 0 10 h -38 a 5 5 0 0 1 0 -10 Z M -33 -5 h 66 a 5 5 0 0 1 0 10 h -66 a 5 5 0 0 1 0 -10 Z M -12 9 h 38 a 5 5 0 0 1 0 10 h -38 a 5 5 0 0 1 0 -10 Z"
const four_diamonds = "M 0 -25 l 15 11 l -15 11 l -15 -11 Z M -20 -11 l 15 11 l -15 11 l -15 -11 Z M 20 -11 l 15 11 l -15 11 l -15 -11 Z M 0 3 l 15 11 l -15 11 l -15 -11 Z"
const curled_tail = "M -40 14 C -18 18 8 17 22 10 C 40 1 36 -22 18 -22 C 4 -22 -1 -7 10 -3 C 7 -10 12 -15 18 -14 C 27 -12 25 -2 15 2 C 2 8 -18 12 -40 14 Z M -34 2 C -20 3 -8 1 2 -3 L -2 -9 C -10 -3 -22 1 -34 2 Z"

pub table Layer | title: Str | meters_up: Int | color: Literal | outline: Str {
  puffs         | "Puffs"    | 500            | "#ffffff"      | lumpy_heap
  rolls         | "Rolls"    | 1200           | "#ffcf5c"      | three_bars
  scales        | "Scales"   | 2000           | "#ff9ec4"      | four_diamonds
  wisps         | "Wisps"    | 3000           | "#8fdcff"      | curled_tail
}

// Someone who can't tell the colors apart can go by the shapes alone.
claim every a: Layer {
  every b: Layer { a == b or (a.outline != b.outline and a.color != b.color) }
}
