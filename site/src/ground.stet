// Places and distances on the map. They're whole meters, so that no sum is ever rounded.
import json { Json }

pub const map_width = 8000
pub const map_height = 6000

// A place or a movement, with x pointing east and y pointing south.
pub data Vector { x: Int = 0, y: Int = 0 }
pub Vector is Json

pub fn Vector.plus(self, other: Vector) -> Vector { Vector { x: @x + other.x, y: @y + other.y } }
pub fn Vector.minus(self, other: Vector) -> Vector { Vector { x: @x - other.x, y: @y - other.y } }
pub fn Vector.times(self, factor: Int) -> Vector { Vector { x: @x * factor, y: @y * factor } }
pub fn Vector.dot(self, other: Vector) -> Int { @x * other.x + @y * other.y }

// The length, to the nearest meter.
pub fn Vector.length(self) -> Int { F64(@x).hypot(F64(@y)).round().to_int_clamped(low: 0) }

// Whether this place is on the map, and at least `margin` meters from every edge.
pub fn Vector.is_on_map(self, margin: Int = 0) -> Bool {
  margin <= @x <= map_width - margin and margin <= @y <= map_height - margin
}

expect Vector { x: -300, y: 400 }.length() == 500
expect Vector { x: 2, y: 2 }.length() == 3
