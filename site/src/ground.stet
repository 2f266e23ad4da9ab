// Places and distances on the map. They're whole meters, so that no sum is ever rounded.
import json { Json }

pub const map_width = 8000
pub const map_height = 6000

// A place or a movement, with x pointing east and y pointing south.
pub data Vector { x: Int = 0, y: Int = 0 }
pub Vector is Json

pub fn Vector.plus(self, other: Vector) -> Vector { Vector { x: @x + other.x, y: @y + other.y } }
pub fn Vector.minus(self, other: Vector) -> Vector { Vector { x: @x - other.x, y: @y - other.y } }
pub fn Vector.times(self, factor: Int) -> Vector { Vector { x: @x * factor, y: @y * factor } }
pub fn Vector.dot(self, other: Vector) -> Int { @x * other.x + @y * other.y }

// The length, to the nearest meter.
pub fn Vector.length(self) -> Int { F64(@x).hypot(F64(@y)).round().to_int_clamped(low: 0) }

// Whether this place is on the map, and at least `margin` meters from every edge.
pub fn Vector.is_on_map(self, margin: Int = 0) -> Bool {
  claim result == (margin <= @x <= 8000 - margin and margin <= @y <= 6000 - margin)

  margin <= @x <= map_width - margin and margin <= @y <= map_height - margin
}

expect Vector { x: -300, y: 400 }.length() == 500
expect Vector { x: 2, y: 2 }.length() == 3

// The score rests on this, and it goes through a float, so it's checked against whole numbers.
test "a length is right to the nearest meter" (x: i16, y: i16) {
  movement = Vector { x, y }
  twice = 2 * movement.length()
  expect max(twice - 1, 0).pow(2) <= 4 * movement.dot(movement) < (twice + 1).pow(2)
}
