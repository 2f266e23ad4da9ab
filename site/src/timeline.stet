// How a flight unfolds on the screen: a climb or a descent on the spot, then a leg, and so on.
import math
import ./drawing { Point, point }
import ./flight { Flight, Leg }
import ./ground { Vector }
import ./layers { Layer }

// The flight's own clock stands still while the balloon changes height.
const climb_seconds = 0.7

// `layer` is the one that the balloon is riding or making for, and `minute` is the flight's clock.
pub data Pose { place: Point, height: F64 = 0.0, minute: F64 = 0.0, layer: Layer? = none }

pub fn at_launch(field: Vector) -> Pose { Pose { place: point(field) } }

pub fn at_landing(flight: Flight) -> Pose {
  Pose { place: point(flight.landing()), minute: F64(flight.minutes()) }
}

fn leg_seconds(leg: Leg) -> F64 { 0.4 + 0.3 * F64(leg.minutes) }

pub fn duration(flight: Flight) -> F64 {
  climb_seconds + math.sum_of(flight.legs, leg => climb_seconds + leg_seconds(leg))
}

pub fn pose_after(flight: Flight, seconds: F64) -> Pose {
  var pose = at_launch(flight.launch), left = seconds
  for i, leg in flight.legs {
    pose.layer = leg.layer
    pose.height += (leg.layer.height() - pose.height) * eased(left / climb_seconds)
    left -= climb_seconds

    along = eased(left / leg_seconds(leg))
    pose.place = point(flight.waypoint(i)).mix(point(flight.waypoint(i + 1)), along)
    pose.minute += along * F64(leg.minutes)
    left -= leg_seconds(leg)
    if left < 0.0 { return pose }
  }

  Pose { ..at_landing(flight), height: pose.height * (1.0 - eased(left / climb_seconds)) }
}

// Goes from 0 to 1 as `fraction` does, with a gentle start and stop.
fn eased(fraction: F64) -> F64 {
  t = fraction.clamp(0.0, 1.0)
  t * t * (3.0 - 2.0 * t)
}
