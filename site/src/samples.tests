// Flights that are simple enough to work out by hand, and players, for the other tests to use.
import ./challenge { Challenge }
import ./flight { Flight, Leg, Minutes, Winds }
import ./ground { Vector }
import ./layers
import ./round { Round }

pub const middle = Vector { x: 4000, y: 3000 }

pub fn places(pairs: [(Int, Int)]) -> List<Vector> { pairs.map(((x, y)) => Vector { x, y }) }

// Where her flag goes if she aims here, since it stops at the map's edge.
pub fn planted(aim: Vector) -> Vector {
  Vector { x: aim.x.clamp(0, 8000), y: aim.y.clamp(0, 6000) }
}

// The puffs blow east and the rolls south. The scales and wisps blow the same two ways if `sign`
// is 1, and the opposite ways if it's -1. Every wind is 100 meters a minute.
pub fn square_flight(sign: Int, minutes: [Minutes]) -> Flight {
  winds = Winds {
    puffs: Vector { x: 100 },
    rolls: Vector { y: 100 },
    scales: Vector { x: 100 * sign },
    wisps: Vector { y: 100 * sign },
  }

  legs = List.filled_by(minutes.size, i => Leg { layer: layers.Layer.all[i], minutes: minutes[i] })
  Flight.of(middle, winds, legs) else panic("the sample leaves the map")
}

// Each plan is flown with both signs, so no two layers overlap at all.
pub fn square_flights(plans: [List<Minutes>]) -> List<Flight> {
  var flights = List<Flight>()
  for plan in plans {
    flights.push(square_flight(1, plan))
    flights.push(square_flight(-1, plan))
  }

  flights
}

pub fn square_round() -> Round {
  flights = square_flights([[2, 4, 6, 8], [8, 2, 4, 6], [6, 8, 2, 4]])
  Round.of(:pilot, flights) else panic("the sample isn't varied")
}

// Where a player aims if she gives the puffs this weight, and the other layers their true one.
pub fn aim_of(flight: Flight, puffs: F64) -> Vector {
  (landing, drift) = (flight.landing(), flight.drift(:puffs))
  Vector {
    x: (F64(landing.x) + (puffs - 1.0) * F64(drift.x)).round().to_int_clamped(),
    y: (F64(landing.y) + (puffs - 1.0) * F64(drift.y)).round().to_int_clamped(),
  }
}

const shakes = places([(600, 0), (0, 600), (-600, 0), (0, -600), (600, 600), (-600, -600)])

pub fn shaky_flags(challenge: Challenge, puffs: F64 = 1.0) -> List<Vector> {
  flights = challenge.round().flights
  List.filled_by(6, i => planted(aim_of(flights[i], puffs).plus(shakes[i])))
}
