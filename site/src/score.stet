// Points for a flag, and for a round.
import ./flight { Flight }
import ./ground { Vector }

pub const most_points = 100

// A flag this near the balloon gets full marks, since no finger is more exact than that.
pub const bullseye_meters = 100
pub const meters_per_point = 25

pub fn points_for(miss_meters: Int) -> Int {
  require miss_meters >= 0
  claim 0 <= result <= 100
  claim (result == 100) == (miss_meters <= 100)

  // Each 25 m past the first 100, or part of it, costs a point, until there are none left.
  claim if result > 0 { miss_meters <= 100 + 25 * (100 - result) }
  claim if result < 100 { miss_meters > 100 + 25 * (99 - result) }

  lost = max(miss_meters - bullseye_meters, 0).ceil_div(meters_per_point)
  max(most_points - lost, 0)
}

pub proof fn nearer_is_never_worse(near: Size, far: Size) {
  claim if near <= far { points_for(near) >= points_for(far) }
}

// A flight that has landed, and the flag that was planted for it.
pub data Outcome { key number: Int, flight: Flight, flag: Vector }

// From the balloon to the flag.
pub fn Outcome.miss(self) -> Vector {
  claim result.x == @flag.x - @flight.landing().x and result.y == @flag.y - @flight.landing().y

  @flag.minus(@flight.landing())
}

pub fn Outcome.points(self) -> Int {
  claim 0 <= result <= 100
  claim result == points_for(@flag.minus(@flight.landing()).length())

  points_for(@miss().length())
}

pub table praise(points: Int) -> Str {
  100     => "Right on the flag!"
  85..=99 => "Within a stroll"
  65..=84 => "A few fields away"
  35..=64 => "A long walk"
  else    => "Send the truck"
}

expect [100, 101, 125, 126, 1100, 2575, 2576, 9000].map(points_for)
  == [100, 99, 99, 98, 60, 1, 0, 0]
