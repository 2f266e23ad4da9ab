// Makes up a round from a seed. The dealer only proposes: `Flight.of` and `Round.of` decide.
import random { Rng }
import ./flight { Flight, Leg, Wind, Winds, edge_margin, fly }
import ./ground { Vector, map_height, map_width }
import ./layers { Layer }
import ./round { Level, Round, flight_count }
import ./variety

pub const longest_flight_minutes = 26

// A flag that's left on the launch field should never be a good guess.
const shortest_trip_meters = 1800

// Any two layers' headings differ by at least this, so that the eye can tell them apart.
const least_degrees_apart = 50

// A leg that doubled back any more sharply would be drawn on top of the one before it.
const sharpest_turn_degrees = 145.0

pub const most_seeds = 999_999
pub type Seed = Int where 1 <= it <= most_seeds

// Swaps in one new flight at a time, keeping those that help, until the round is varied enough.
pub fn deal(level: Level, seed: Seed) -> Round {
  claim result.level == level

  var rng = random.new(seed)
  var flights = List.filled_by(flight_count, _ => any_flight(edit rng, level))
  loop {
    if Round.of(level, flights) is some(round) { return round }
    var trial = flights
    trial[rng.below(flight_count)] = any_flight(edit rng, level)
    if shortfall(trial, level) <= shortfall(flights, level) { flights = trial }
  }
}

// How far these flights are from being varied enough, which is 0 once they are.
fn shortfall(flights: [Flight], level: Level) -> F64 {
  var total = 0.0
  for layer in level.layers() {
    if not variety.has_long_and_short_stays(flights, layer) { total += 1.0 }
    if not variety.stands_apart(flights, layer) {
      total += F64(variety.tangle(flights, layer)) / F64(variety.overlap(flights, layer, layer))
    }
  }

  total
}

fn any_flight(edit rng: Rng, level: Level) -> Flight {
  loop {
    legs = any_plan(edit rng, level)
    winds = any_winds(edit rng)
    if fly(Vector {}, winds, legs).length() < shortest_trip_meters { continue }
    if has_hairpin(winds, legs) { continue }
    launch = Vector {
      x: rng.between(edge_margin, map_width - edge_margin),
      y: rng.between(edge_margin, map_height - edge_margin),
    }

    if Flight.of(launch, winds, legs) is some(flight) { return flight }
  }
}

fn has_hairpin(winds: Winds, legs: [Leg]) -> Bool {
  for i in 1..legs.size {
    (before, after) = (winds.at(legs[i - 1].layer), winds.at(legs[i].layer))
    cosine = F64(before.dot(after)) / F64(before.length() * after.length())
    if cosine < sharpest_turn_degrees.to_radians().cos() { return true }
  }

  false
}

// A plan visits every layer of the level, and changes height between one leg and the next.
fn any_plan(edit rng: Rng, level: Level) -> List<Leg> {
  loop {
    var route = level.layers()
    while route.size < level.leg_count { route.push(Layer.all[rng.below(level.height_count)]) }
    rng.shuffle(edit route)
    legs = route.map(layer => Leg { layer, minutes: rng.between(2, 9) })
    if always_changes(route) and legs.sum(leg => leg.minutes) <= longest_flight_minutes {
      return legs
    }
  }
}

fn always_changes(route: [Layer]) -> Bool {
  for i in 1..route.size {
    if route[i - 1] == route[i] { return false }
  }

  true
}

fn any_winds(edit rng: Rng) -> Winds {
  var headings = List<Int>()
  while headings.size < 4 {
    heading = rng.below(360)
    if headings.all(other => degrees_apart(heading, other) >= least_degrees_apart) {
      headings.push(heading)
    }
  }

  winds = headings.map(heading => wind_toward(heading, rng.between(170, 360)))
  Winds { puffs: winds[0], rolls: winds[1], scales: winds[2], wisps: winds[3] }
}

fn degrees_apart(a: Int, b: Int) -> Int { min((a - b).abs(), 360 - (a - b).abs()) }

fn wind_toward(heading: Int, speed: Int) -> Wind {
  angle = F64(heading).to_radians()
  Vector {
    x: (F64(speed) * angle.sin()).round().to_int_clamped(),
    y: (-F64(speed) * angle.cos()).round().to_int_clamped(),
  }
}
