// The four layers of wind, from the lowest to the highest, and how each one's clouds look.

// Each outline is an SVG path about 80 units wide, drawn round the origin.
const lumpy_heap = "M -22 18 a 13 13 0 0 1 -5 -25 a 15 15 0 0 1 22 -11 a 14 14 0 0 1 25 7 a 15 15 0 0 1 3 29 a 15 15 0 0 1 -22 2 a 16 16 0 0 1 -23 -2 Z"
const long_bands = "M -32 -13 q 24 -13 52 -1 q -26 9 -52 1 Z M -42 1 q 42 -17 84 -1 q -42 13 -84 1 Z M -20 16 q 26 -13 54 -2 q -26 10 -54 2 Z"
const small_flakes = "M -18 -15 q 9 -13 18 0 q -9 7 -18 0 Z M 4 -16 q 8 -12 16 0 q -8 6 -16 0 Z M -33 1 q 9 -13 18 0 q -9 7 -18 0 Z M -11 1 q 11 -16 22 0 q -11 8 -22 0 Z M 15 0 q 9 -13 18 0 q -9 7 -18 0 Z M -21 17 q 9 -13 18 0 q -9 7 -18 0 Z M 2 17 q 9 -13 18 0 q -9 7 -18 0 Z"
const curled_tail = "M -40 14 C -18 18 8 17 22 10 C 40 1 36 -22 18 -22 C 4 -22 -1 -7 10 -3 C 7 -10 12 -15 18 -14 C 27 -12 25 -2 15 2 C 2 8 -18 12 -40 14 Z M -34 2 C -20 3 -8 1 2 -3 L -2 -9 C -10 -3 -22 1 -34 2 Z"

pub table Layer | title: Str | meters_up: Int | color: Literal | outline: Str {
  puffs         | "Puffs"    | 500            | "#ffffff"      | lumpy_heap
  rolls         | "Rolls"    | 1200           | "#ffcf5c"      | long_bands
  scales        | "Scales"   | 2000           | "#ff9ec4"      | small_flakes
  wisps         | "Wisps"    | 3000           | "#8fdcff"      | curled_tail
}

// Heights are counted in layers, from 0 on the ground.
pub fn Layer.height(self) -> F64 { F64(Int(self) + 1) }

// Someone who can't tell the colors apart can go by the shapes alone.
claim every a: Layer {
  every b: Layer { a == b or (a.outline != b.outline and a.color != b.color) }
}
