// The coordinates that the map is drawn in, where one unit is ten meters.
import vectors { Vec2 }
import ./ground { Vector }

pub type Point = Vec2<F64>

pub const meters_per_unit = 10.0
pub const width = F64(ground.map_width) / meters_per_unit
pub const height = F64(ground.map_height) / meters_per_unit

pub fn point(meters: Vector) -> Point {
  Point { x: F64(meters.x), y: F64(meters.y) } / meters_per_unit
}

pub fn meters(at: Point) -> Vector {
  scaled = at * meters_per_unit
  Vector { x: scaled.x.round().to_int_clamped(), y: scaled.y.round().to_int_clamped() }
}

// The point that's this far from the origin, at this many radians clockwise from east.
pub fn polar(radius: F64, angle: F64) -> Point { Point { x: angle.cos(), y: angle.sin() } * radius }

pub fn pair(at: Point) -> Text { "{at.x.round_to(2)} {at.y.round_to(2)}" }
pub fn translate(to: Point) -> Text { "translate({pair(to)})" }

// These give SVG paths.
pub fn line_through(points: [Point]) -> Text { "M " + points.map(pair).join(" L ") }
pub fn polygon(corners: [Point]) -> Text { line_through(corners) + " Z " }

pub fn disc(center: Point, radius: F64) -> Text {
  r = radius.round_to(1)
  "M {pair(center)} m {-r} 0 a {r} {r} 0 1 0 {2.0 * r} 0 a {r} {r} 0 1 0 {-2.0 * r} 0 "
}

// A smooth line that starts and ends at these points' ends, and bends round those between.
pub fn curve_along(points: [Point]) -> Text {
  var path = "M {pair(points[0])}"
  for i in 1..points.size - 1 {
    path.add(" Q {pair(points[i])} {pair(points[i].mix(points[i + 1], 0.5))}")
  }

  "{path} L {pair(points[points.size - 1])} "
}
