// Where each leg's sign goes on a track. A sign has its layer's shape, so that the legs aren't told
// apart by color alone.
import ./drawing { Point, point }
import ./flight { Flight }

pub const emblem_radius = 12.0

// How far along its leg a sign may go, with the best first.
const fractions = [0.5, 0.4, 0.6, 0.3, 0.7, 0.2, 0.8, 0.1, 0.9, 0.0, 1.0]

// Each sign goes near the middle of its leg, and clear of the others. They overlap only on a track
// that's too knotted for that, and then as little as they can.
pub fn emblem_places(flight: Flight) -> List<Point> {
  var spacing = 2.0 * emblem_radius
  loop {
    if place_rest(flight, [], spacing) is some(places) { return places }
    spacing -= 1.0
  }
}

// This is none if the first legs' signs leave no room for the rest.
fn place_rest(flight: Flight, placed: [Point], spacing: F64) -> List<Point>? {
  leg = placed.size
  if leg == flight.legs.size { return copy placed }
  for along in fractions {
    place = point(flight.waypoint(leg)).mix(point(flight.waypoint(leg + 1)), along)
    if placed.any(other => (place - other).length() < spacing) { continue }
    if place_rest(flight, placed + [place], spacing) is some(places) { return places }
  }

  none
}
