// One flight: the winds, the pilot's plan, and where they take the balloon.
import ./ground { Vector }
import ./layers { Layer }

// A balloon stays this many meters inside the map's edge, which leaves room to draw it.
pub const edge_margin = 700

const most_legs = 8

pub type Minutes = Int where 1 <= it <= 10

// A stretch of the flight at one height. Climbs and descents between legs take no time.
pub data Leg { layer: Layer, minutes: Minutes }

// How many meters the air moves in a minute. Balloons stay on the ground in anything stronger.
pub type Wind = Vector where -500 <= it.x <= 500 and -500 <= it.y <= 500

pub data Winds { puffs: Wind, rolls: Wind, scales: Wind, wisps: Wind }

pub fn Winds.at(self, layer: Layer) -> Wind {
  match layer {
    :puffs => @puffs
    :rolls => @rolls
    :scales => @scales
    :wisps => @wisps
  }
}

pub fn minutes_in(legs: [Leg], layer: Layer) -> Int {
  claim 0 <= result <= 10 * legs.size
  claim (result > 0) == legs.any(leg => leg.layer == layer)

  legs.sum(leg => if leg.layer == layer { leg.minutes } else { 0 })
}

// The brief's rule, along each axis: the sum of each layer's wind times its whole minutes.
spec fn drift_east(winds: Winds, legs: [Leg]) -> Int {
  winds.puffs.x * minutes_in(legs, :puffs)
    + winds.rolls.x * minutes_in(legs, :rolls)
    + winds.scales.x * minutes_in(legs, :scales)
    + winds.wisps.x * minutes_in(legs, :wisps)
}

spec fn drift_south(winds: Winds, legs: [Leg]) -> Int {
  winds.puffs.y * minutes_in(legs, :puffs)
    + winds.rolls.y * minutes_in(legs, :rolls)
    + winds.scales.y * minutes_in(legs, :scales)
    + winds.wisps.y * minutes_in(legs, :wisps)
}

// Where a balloon is after it has flown these legs, one after another.
pub fn fly(launch: Vector, winds: Winds, legs: [Leg]) -> Vector {
  claim result.x == launch.x + drift_east(winds, legs)
  claim result.y == launch.y + drift_south(winds, legs)

  var place = launch
  for done, leg in legs {
    invariant place.x == launch.x + drift_east(winds, legs[..done])
    invariant place.y == launch.y + drift_south(winds, legs[..done])

    place = place.plus(winds.at(leg.layer).times(leg.minutes))
  }

  place
}

fn stays_on_map(launch: Vector, winds: Winds, legs: [Leg]) -> Bool {
  claim result == every done in 0..=legs.size {
    fly(launch, winds, legs[..done]).is_on_map(margin: edge_margin)
  }

  for done in 0..=legs.size {
    if not fly(launch, winds, legs[..done]).is_on_map(margin: edge_margin) { return false }
  }

  true
}

pub type Flight {
  pub readonly launch: Vector,
  pub readonly winds: Winds,
  pub readonly legs: List<Leg>,
}
  claim 1 <= @legs.size <= most_legs and stays_on_map(@launch, @winds, @legs)

// This is none if there are no legs or too many, or if the balloon would come too near the map's
// edge.
pub fn Flight.of(launch: Vector, winds: Winds, legs: [Leg]) -> Flight? {
  claim (result is not none) == (1 <= legs.size <= most_legs and stays_on_map(launch, winds, legs))
  claim if result is some(flight) {
    flight.launch == launch and flight.winds == winds and flight.legs == legs
  }

  if legs.is_empty() or legs.size > most_legs or not stays_on_map(launch, winds, legs) {
    return none
  }

  Flight { launch, winds, legs }
}

// Where the balloon is once it has flown this many legs.
pub fn Flight.waypoint(self, legs_done: Int) -> Vector {
  require 0 <= legs_done <= @legs.size
  claim result.x == @launch.x + drift_east(@winds, @legs[..legs_done])
  claim result.y == @launch.y + drift_south(@winds, @legs[..legs_done])
  claim result.is_on_map(margin: edge_margin)
  claim 0 <= result.x <= ground.map_width and 0 <= result.y <= ground.map_height

  fly(@launch, @winds, @legs[..legs_done])
}

pub fn Flight.landing(self) -> Vector {
  claim result.x == @launch.x + drift_east(@winds, @legs)
  claim result.y == @launch.y + drift_south(@winds, @legs)
  claim result.x - @launch.x
    == @drift(:puffs).x + @drift(:rolls).x + @drift(:scales).x + @drift(:wisps).x
  claim result.y - @launch.y
    == @drift(:puffs).y + @drift(:rolls).y + @drift(:scales).y + @drift(:wisps).y
  claim 0 <= result.x <= ground.map_width and 0 <= result.y <= ground.map_height

  @waypoint(@legs.size)
}

// How far one layer carries the balloon, over all the legs that are flown in it.
pub fn Flight.drift(self, layer: Layer) -> Vector {
  claim result.x == @winds.at(layer).x * minutes_in(@legs, layer)
  claim result.y == @winds.at(layer).y * minutes_in(@legs, layer)

  // The proof in separation.stet needs to know that this can't overflow.
  claim never panics
  claim result.x.abs() <= 40_000 and result.y.abs() <= 40_000

  @winds.at(layer).times(minutes_in(@legs, layer))
}

pub fn total_minutes(legs: [Leg]) -> Int { legs.sum(leg => leg.minutes) }
pub fn Flight.minutes(self) -> Int { total_minutes(@legs) }
