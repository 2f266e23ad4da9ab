import ./challenge { Challenge }

// route.tests checks some flights against what's really drawn. This tries far more of them, with
// the flag beside each turn of the track, or as near to it as a flag that's mirrored can be.
type Offset = Int where -600 <= it <= 600

test "every sign finds room, on its leg or a short way off" (
  challenge: Challenge,
  x: Offset,
  y: Offset,
) {
  for flight in challenge.round().flights {
    turns =
      List.filled_by(flight.legs.size + 1, done => flight.waypoint(done).plus(Vector { x, y }))
    mirrored = turns.flat_map(turn => [Vector { ..turn, y: 489 }, Vector { ..turn, x: 7631 }])
    for flag in turns + mirrored {
      patches = [balloon_patch(point(flight.landing())), flag_patch(point(flag))]
      signs = signs_for(flight, flag)
      expect signs.size == flight.legs.size
      for leg, sign in signs {
        expect spots_on(flight, leg).has(sign.anchor) and has_room(sign.place, patches)
        expect (sign.place - sign.anchor).length() <= 120.0
        expect signs[..leg].all(other => (other.place - sign.place).length() >= 24.0)
      }
    }
  }
}
