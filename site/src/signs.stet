// Where each leg's sign goes on a track. A sign has its layer's shape, so that the legs aren't told
// apart by color alone.
import ./drawing { Point, point, polar }
import ./flight { Flight }
import ./ground { Vector }
import ./markers { flag_mirror, flag_reach }

pub const sign_radius = 12.0

// `anchor` is on the sign's leg. The sign stands there, or else a tether joins the two.
pub data Sign { place: Point, anchor: Point }

// How far along its leg a sign may go, with the best first.
const fractions = [0.5, 0.4, 0.6, 0.3, 0.7, 0.2, 0.8, 0.1, 0.9, 0.0, 1.0]

// A sign's middle is at least this far inside the map, which keeps it off the scale bar.
const margin_meters = 600

// Each sign goes near the middle of its leg, clear of the other signs, the flag and the landed
// balloon. If its leg has no room for it, it goes beside the leg.
pub fn signs_for(flight: Flight, flag: Vector?) -> List<Sign> {
  var taken: List<Patch> = [balloon_patch(point(flight.landing()))]
  if flag is some(foot) { taken.push(flag_patch(point(foot))) }

  // The legs with the least room choose first.
  legs = List.filled_by(flight.legs.size, leg => leg)
  turns = legs.sorted_by(leg => spots_on(flight, leg).count(spot => has_room(spot, taken)))
  var placed = List<(Int, Sign)>()
  for leg in turns {
    sign = sign_for(flight, leg, taken)
    taken.push(Patch { least: sign.place, most: sign.place, border: sign_radius })
    placed.push((leg, sign))
  }

  placed.sorted_by(it => it.0).map(it => it.1)
}

fn sign_for(flight: Flight, leg: Int, taken: [Patch]) -> Sign {
  spots = spots_on(flight, leg)
  if spots.first_where(spot => has_room(spot, taken)) is some(place) {
    return Sign { place, anchor: place }
  }

  // The tether starts where the leg shows best, but not at an end, which another leg may share.
  anchor = spots[..spots.size - 2].max_by(spot => room_at(spot, taken)) else panic("it has spots")
  for reach in 24..=240 by 4 {
    for turn in 0..24 {
      place = anchor + polar(F64(reach), F64(15 * turn).to_radians())
      if has_room(place, taken)
          and is_off_track(place, flight)
          and drawing.meters(place).is_on_map(margin: margin_meters) {
        return Sign { place, anchor }
      }
    }
  }

  panic("a track and its markers can't fill that much of the map")
}

fn spots_on(flight: Flight, leg: Int) -> List<Point> {
  (start, end) = (point(flight.waypoint(leg)), point(flight.waypoint(leg + 1)))
  fractions.map(along => start.mix(end, along))
}

// A sign that lay on another leg would seem to be that leg's.
fn is_off_track(place: Point, flight: Flight) -> Bool {
  for leg in 0..flight.legs.size {
    (start, end) = (point(flight.waypoint(leg)), point(flight.waypoint(leg + 1)))
    along = (place - start).dot(end - start) / (end - start).length_squared()
    nearest = start.mix(end, along.clamp(0.0, 1.0))
    if (place - nearest).length() < sign_radius + 6.0 { return false }
  }

  true
}

// Ground that something is drawn on: a box, and all that's within `border` of it.
data Patch { least: Point, most: Point, border: F64 = 0.0 }

// These hold the shapes in markers.stet at their largest, which is on a phone.
fn balloon_patch(foot: Point) -> Patch {
  Patch { least: foot - Point { x: 22.0, y: 60.0 }, most: foot + Point { x: 22.0, y: 7.0 } }
}

fn flag_patch(foot: Point) -> Patch {
  mirror = flag_mirror(foot)
  (heel, tip) = (foot + Point { x: -8.0, y: 8.0 } * mirror, foot + flag_reach * mirror)
  Patch { least: heel.min(tip), most: heel.max(tip) }
}

// How far a place is outside the patch, which is negative for one that's inside.
fn Patch.distance_to(self, place: Point) -> F64 {
  past = (@least - place).max(place - @most)
  past.max(Point.zero()).length() + min(max(past.x, past.y), 0.0) - @border
}

fn room_at(place: Point, taken: [Patch]) -> F64 {
  taken.map(patch => patch.distance_to(place)).min() else panic("the balloon is always there")
}

fn has_room(place: Point, taken: [Patch]) -> Bool { room_at(place, taken) >= sign_radius }
