// Flights that are simple enough to work out by hand, for the other tests to use.
import ./flight { Flight, Leg, Minutes, Winds }
import ./ground { Vector }
import ./layers
import ./round { Round }

pub const middle = Vector { x: 4000, y: 3000 }

// The puffs blow east and the rolls south. The scales and wisps blow the same two ways if `sign`
// is 1, and the opposite ways if it's -1. Every wind is 100 meters a minute.
pub fn square_flight(sign: Int, minutes: [Minutes]) -> Flight {
  winds = Winds {
    puffs: Vector { x: 100 },
    rolls: Vector { y: 100 },
    scales: Vector { x: 100 * sign },
    wisps: Vector { y: 100 * sign },
  }

  legs = List.filled_by(minutes.size, i => Leg { layer: layers.Layer.all[i], minutes: minutes[i] })
  Flight.of(middle, winds, legs) else panic("the sample leaves the map")
}

// Each plan is flown with both signs, so no two layers overlap at all.
pub fn square_flights(plans: [List<Minutes>]) -> List<Flight> {
  var flights = List<Flight>()
  for plan in plans {
    flights.push(square_flight(1, plan))
    flights.push(square_flight(-1, plan))
  }

  flights
}

pub fn square_round() -> Round {
  flights = square_flights([[2, 4, 6, 8], [8, 2, 4, 6], [6, 8, 2, 4]])
  Round.of(:pilot, flights) else panic("the sample isn't varied")
}
