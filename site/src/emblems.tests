import ./challenge { Challenge }

// route.tests checks some flights against what's really drawn. This tries far more of them, with
// the flag beside each turn of the track.
type Offset = Int where -600 <= it <= 600

test "every sign finds room, on its leg or a short way off" (
  challenge: Challenge,
  x: Offset,
  y: Offset,
) {
  for flight in challenge.round().flights {
    for done in 0..=flight.legs.size {
      flag = flight.waypoint(done).plus(Vector { x, y })
      markers = [balloon_patch(point(flight.landing())), flag_patch(point(flag))]
      emblems = emblems_for(flight, flag)
      expect emblems.size == flight.legs.size
      for leg, emblem in emblems {
        expect spots_on(flight, leg).has(emblem.anchor) and has_room(emblem.place, markers)
        expect (emblem.place - emblem.anchor).length() <= 120.0
        expect emblems[..leg].all(other => (other.place - emblem.place).length() >= 24.0)
      }
    }
  }
}
