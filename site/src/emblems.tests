import ./challenge { Challenge }

// route.tests checks some flights against what's really drawn. This tries far more of them, with
// the flag beside each turn of the track, or as near to it as a flag that's mirrored can be.
type Offset = Int where -600 <= it <= 600

test "every sign finds room, on its leg or a short way off" (
  challenge: Challenge,
  x: Offset,
  y: Offset,
) {
  for flight in challenge.round().flights {
    turns =
      List.filled_by(flight.legs.size + 1, done => flight.waypoint(done).plus(Vector { x, y }))
    mirrored = turns.flat_map(turn => [Vector { ..turn, y: 489 }, Vector { ..turn, x: 7631 }])
    for flag in turns + mirrored {
      markers = [balloon_patch(point(flight.landing())), flag_patch(point(flag))]
      emblems = emblems_for(flight, flag)
      expect emblems.size == flight.legs.size
      for leg, emblem in emblems {
        expect spots_on(flight, leg).has(emblem.anchor) and has_room(emblem.place, markers)
        expect (emblem.place - emblem.anchor).length() <= 120.0
        expect emblems[..leg].all(other => (other.place - emblem.place).length() >= 24.0)
      }
    }
  }
}
