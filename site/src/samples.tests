// Flights that are simple enough to work out by hand, and players, for the other tests to use.
import ./challenge { Challenge }
import ./flight { Flight, Leg, Minutes, Winds }
import ./ground { Vector }
import ./layers
import ./logbook { Entry, Logbook, Removed }
import ./progress { Progress }
import ./round { Round }
import ./score { Outcome }
import ./weights

pub const middle = Vector { x: 4000, y: 3000 }

// The puffs blow east and the rolls south. The scales and wisps blow the same two ways if `sign`
// is 1, and the opposite ways if it's -1. Every wind is 100 meters a minute.
pub fn square_flight(sign: Int, minutes: [Minutes]) -> Flight {
  winds = Winds {
    puffs: Vector { x: 100 },
    rolls: Vector { y: 100 },
    scales: Vector { x: 100 * sign },
    wisps: Vector { y: 100 * sign },
  }

  legs = List.filled_by(minutes.size, i => Leg { layer: layers.Layer.all[i], minutes: minutes[i] })
  Flight.of(middle, winds, legs) else panic("the sample leaves the map")
}

// Each plan is flown with both signs, so no two layers overlap at all.
pub fn square_flights(plans: [List<Minutes>]) -> List<Flight> {
  var flights = List<Flight>()
  for plan in plans {
    flights.push(square_flight(1, plan))
    flights.push(square_flight(-1, plan))
  }

  flights
}

pub fn square_round() -> Round {
  flights = square_flights([[2, 4, 6, 8], [8, 2, 4, 6], [6, 8, 2, 4]])
  Round.of(:pilot, flights) else panic("the sample isn't varied")
}

// Where a player aims if she gives the puffs this weight, and the other layers their true one.
pub fn aim_of(flight: Flight, puffs: F64) -> Vector {
  (landing, drift) = (flight.landing(), flight.drift(:puffs))
  Vector {
    x: (F64(landing.x) + (puffs - 1.0) * F64(drift.x)).round().to_int_clamped(),
    y: (F64(landing.y) + (puffs - 1.0) * F64(drift.y)).round().to_int_clamped(),
  }
}

const shakes = [(600, 0), (0, 600), (-600, 0), (0, -600), (600, 600), (-600, -600)]

pub fn shaky_flags(challenge: Challenge, puffs: F64 = 1.0) -> List<Vector> {
  flights = challenge.round().flights
  List.filled_by(6, i => {
    aim = aim_of(flights[i], puffs)
    Vector { x: (aim.x + shakes[i].0).clamp(0, 8000), y: (aim.y + shakes[i].1).clamp(0, 6000) }
  })
}

// All that a browser has saved.
pub data Career {
  progress: Progress = Progress(),
  logbook: Logbook = Logbook(),
  removed: Removed = Removed(),
}

pub fn Career.finish(edit self, challenge: Challenge, flags: [Vector]) {
  @progress.note(challenge, flags)
  @log(challenge, flags)
}

// The clock runs backward, since nothing but the table's order should go by it.
pub fn Career.log(edit self, challenge: Challenge, flags: [Vector]) {
  round = challenge.round()
  outcomes =
    List.filled_by(6, i => Outcome { number: i + 1, flight: round.flights[i], flag: flags[i] })
  start = Moment.checked_from_ms(1_800_000_000_000) else panic("it's in 2027")
  @logbook.add(Entry {
    challenge,
    finished: start - 1h * @logbook.entries.size,
    points: outcomes.sum(outcome => outcome.points()),
    percents: weights.from_round(round, flags).map(reading => reading.percent()),
  })
}

// A shaky Pilot who has finished skies 21 to `last`, and gave the puffs 75% in the first five.
pub fn shaky_career(last: Int) -> Career {
  var career = Career {}
  for seed in 21..=last {
    challenge = Challenge { level: :pilot, seed }
    career.finish(challenge, shaky_flags(challenge, puffs: if seed <= 25 { 0.75 } else { 1.0 }))
  }

  career
}
