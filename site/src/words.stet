// Distances and directions, as the page says them.
import ./ground { Vector }

pub fn distance(meters: Int) -> Text { "{meters.with_commas()} m" }

// Such as "120 m east and 1,400 m north".
pub fn offset(movement: Vector) -> Text {
  across = if movement.x < 0 { "west" } else { "east" }
  down = if movement.y > 0 { "south" } else { "north" }
  "{distance(movement.x.abs())} {across} and {distance(movement.y.abs())} {down}"
}

expect offset(Vector { x: 120, y: -1400 }) == "120 m east and 1,400 m north"
expect offset(Vector { x: -5, y: 7 }) == "5 m west and 7 m south"
