// Makes up a round from a seed. The dealer only proposes: `Flight.of` and `Round.of` decide.
import random { Rng }
import ./flight { Flight, Leg, Wind, Winds, edge_margin, fly }
import ./ground { Vector, map_height, map_width }
import ./layers { Layer }
import ./round { Level, Round, dwells_in, flight_count }
import ./variety

pub const longest_flight_minutes = 26

// A flag that's left on the launch field should never be a good guess.
const shortest_trip_meters = 1800

// Any two layers' headings differ by at least this, so that the eye can tell them apart.
const least_degrees_apart = 50

// A leg that doubled back any more sharply would be drawn on top of the one before it.
const sharpest_turn_degrees = 145.0

// With this many square meters of a layer's own, the arrow keys' twelve slips of 50 m can move its
// weight by at most 50 * sqrt(12 / 3,000,000), which is a tenth.
const least_drill_signal = 3_000_000

pub const most_seeds = 999_999
pub type Seed = Int where 1 <= it <= most_seeds

// Swaps in one new flight at a time, keeping those that help, until the round is varied enough.
pub fn deal(level: Level, seed: Seed, drill: Layer? = none) -> Round {
  require level.can_drill(drill)
  claim result.level == level and result.drill == drill

  // Each layer's drills have seeds of their own, or one could share a flight with the plain sky.
  series = drill.map(layer => Int(layer) + 1) else 0
  var rng = random.new(series * most_seeds + seed)
  var flights = List.filled_by(flight_count, _ => any_flight(edit rng, level, drill))
  loop {
    if Round.of(level, flights, drill) is some(round) {
      if drill is none or level.layers().all(layer => is_strong(flights, layer)) { return round }
    }

    var trial = flights
    trial[rng.below(flight_count)] = any_flight(edit rng, level, drill)
    if shortfall(trial, level) <= shortfall(flights, level) { flights = trial }
  }
}

// A drill leaves few minutes for its other layers, which could make them too faint to read.
fn is_strong(flights: [Flight], layer: Layer) -> Bool {
  variety.overlap(flights, layer, layer) - variety.tangle(flights, layer) >= least_drill_signal
}

// How far these flights are from being varied enough, which is 0 once they are.
fn shortfall(flights: [Flight], level: Level) -> F64 {
  var total = 0.0
  for layer in level.layers() {
    if not variety.has_long_and_short_stays(flights, layer) { total += 1.0 }
    if not variety.stands_apart(flights, layer) {
      total += F64(variety.tangle(flights, layer)) / F64(variety.overlap(flights, layer, layer))
    }
  }

  total
}

fn any_flight(edit rng: Rng, level: Level, drill: Layer?) -> Flight {
  // Plans are slow to draw, and a drill goes through many flights, so it tries each in many winds.
  tries = if drill is none { 1 } else { 30 }
  loop {
    var legs = any_plan(edit rng, level)
    if drill is some(layer) { legs = aimed_at(legs, layer) else continue }
    for _ in 0..tries {
      if try_flying(edit rng, legs) is some(flight) { return flight }
    }
  }
}

fn try_flying(edit rng: Rng, legs: [Leg]) -> Flight? {
  winds = any_winds(edit rng)
  if fly(Vector {}, winds, legs).length() < shortest_trip_meters { return none }
  if has_hairpin(winds, legs) { return none }
  launch = Vector {
    x: rng.between(edge_margin, map_width - edge_margin),
    y: rng.between(edge_margin, map_height - edge_margin),
  }

  Flight.of(launch, winds, legs)
}

fn has_hairpin(winds: Winds, legs: [Leg]) -> Bool {
  for i in 1..legs.size {
    (before, after) = (winds.at(legs[i - 1].layer), winds.at(legs[i].layer))
    cosine = F64(before.dot(after)) / F64(before.length() * after.length())
    if cosine < sharpest_turn_degrees.to_radians().cos() { return true }
  }

  false
}

// A plan visits every layer of the level, and changes height between one leg and the next.
fn any_plan(edit rng: Rng, level: Level) -> List<Leg> {
  loop {
    var route = level.layers()
    while route.size < level.leg_count { route.push(Layer.all[rng.below(level.height_count)]) }
    rng.shuffle(edit route)
    legs = route.map(layer => Leg { layer, minutes: rng.between(2, 9) })
    if always_changes(route) and legs.sum(leg => leg.minutes) <= longest_flight_minutes {
      return legs
    }
  }
}

// Swaps this layer with the one that has the most minutes. It's none if two are tied for that.
fn aimed_at(legs: [Leg], drill: Layer) -> List<Leg>? {
  longest = try Layer.all.first_where(layer => dwells_in(legs, layer))
  legs.map(leg => Leg {
    ..leg,
    layer: if leg.layer == longest {
      drill
    } else if leg.layer == drill {
      longest
    } else {
      leg.layer
    },
  })
}

fn always_changes(route: [Layer]) -> Bool {
  for i in 1..route.size {
    if route[i - 1] == route[i] { return false }
  }

  true
}

fn any_winds(edit rng: Rng) -> Winds {
  var headings = List<Int>()
  while headings.size < 4 {
    heading = rng.below(360)
    if headings.all(other => degrees_apart(heading, other) >= least_degrees_apart) {
      headings.push(heading)
    }
  }

  winds = headings.map(heading => wind_toward(heading, rng.between(170, 360)))
  Winds { puffs: winds[0], rolls: winds[1], scales: winds[2], wisps: winds[3] }
}

fn degrees_apart(a: Int, b: Int) -> Int { min((a - b).abs(), 360 - (a - b).abs()) }

fn wind_toward(heading: Int, speed: Int) -> Wind {
  angle = F64(heading).to_radians()
  Vector {
    x: (F64(speed) * angle.sin()).round().to_int_clamped(),
    y: (-F64(speed) * angle.cos()).round().to_int_clamped(),
  }
}
