import test_tabs { BoundingBox, BrowserTab, css }
import ./careers { launched, missed_by }
import ./challenge { Challenge }
import ./opening { open_game, open_saved }
import ./player { is_near, land_with_flag, numbers_in, place_of, read_plan, reckon, walk_flag }
import ./samples { middle }
import ./screens { is_inside }
import ./timeline

with test_tabs

test "the track runs from the launch to the balloon, with a dot for each minute" {
  tab = open_game()
  walk_flag(tab, reckon(tab))
  tab.click("Launch")
  tab.click("Skip to the landing")
  var place = place_of(tab, ".launch")
  for i, (name, minutes) in read_plan(tab) {
    track = ".route .track:nth-child({i + 1})"
    ends = numbers_in(tab.attribute(css("{track} .line"), "d") else "")
    expect is_near(Point { x: ends[0], y: ends[1] }, place)
    expect F64(tab.count(css("{track} .minute"))) == minutes
    expect tab.attribute(css(".route .sign:nth-child({i + 1}) path"), "d")
      == tab.attribute(css(".{name} .cloud:first-child .vapor"), "d")
    place = Point { x: ends[2], y: ends[3] }
  }

  expect is_near(place, place_of(tab, ".balloon"))
}

fn ends_of(tab: BrowserTab, line: Str) -> (Point, Point) {
  ends = numbers_in(tab.attribute(css(line), "d") else "")
  (Point { x: ends[0], y: ends[1] }, Point { x: ends[2], y: ends[3] })
}

// Each leg has a sign that's on its own line or tethered to it, and no two signs overlap. A sign is
// 24 wide.
fn expect_clear_signs(tab: BrowserTab, picture: Str) {
  signs = List.filled_by(tab.count(css("{picture} .track")), i => {
    place_of(tab, "{picture} .sign:nth-child({i + 1})")
  })

  tethers = List.filled_by(tab.count(css("{picture} .tether")), i => {
    ends_of(tab, "{picture} .tether:nth-child({i + 1}) .line")
  })

  expect signs.size >= 3
  for i, sign in signs {
    expect signs[..i].all(other => not is_near(sign, other, within: 23.9))
    anchor = tethers.first_where(ends => ends.1 == sign)?.0 else sign
    (from, to) = ends_of(tab, "{picture} .track:nth-child({i + 1}) .line")
    expect is_near(anchor, from.mix(to, min((anchor - from).length() / (to - from).length(), 1.0)))
  }
}

test "legs that cross at their middles both show their layer's shape" {
  tab = open_game("/?level=pilot&sky=77")
  tab.click("See the pilot's plan")
  for key in ["up", "enter"] { tab.press(key) }
  tab.click("Skip to the landing")
  expect_clear_signs(tab, ".map")
}

test "no sign hides another, on any flight" (challenge: Challenge) {
  set_time_limit(5m)
  tab = open_saved(missed_by(challenge, List.filled(6, Vector {})))
  for number in 1..=6 { expect_clear_signs(tab, ".postcard:nth-child({number})") }
}

// Whether any of a round sign is inside this box.
fn touches(sign: BoundingBox, box: BoundingBox) -> Bool {
  center = Point { x: sign.x + sign.width / 2.0, y: sign.y + sign.height / 2.0 }
  corner = Point { x: box.x, y: box.y }
  nearest = center.max(corner).min(corner + Point { x: box.width, y: box.height })
  is_near(center, nearest, within: sign.width / 2.0)
}

// The balloon and the flag are drawn larger on a phone.
pub const both_sizes = [(1280, 800), (375, 600)]

// Every leg's sign is whole in the picture, and neither covers a marker nor is covered by one.
pub fn expect_signs_in_sight(tab: BrowserTab, picture: Str) {
  frame = tab.bounding_box(css(picture))
  signs = tab.bounding_boxes(css("{picture} .sign circle"))
  markers = tab.bounding_boxes(css("{picture} :is(.balloon, .flag, .scale)"))
  expect signs.size == tab.count(css("{picture} .track")) and markers.size >= 2
  for sign in signs {
    expect is_inside(sign, frame) and markers.all(marker => not touches(sign, marker))
  }
}

test "neither the balloon nor the flag hides a sign on the map" {
  flight = Challenge { level: :student, seed: 76 }.round().flights[0]
  first_leg = point(flight.waypoint(0)).mix(point(flight.waypoint(1)), 0.5)
  tab = open_game("/?level=student&sky=76")
  land_with_flag(tab, each(Point { x: 400.0, y: 300.0 }, first_leg + Point { x: 0.0, y: 25.0 }))
  expect_clear_signs(tab, ".map")
  expect tab.count(css(".tether")) == 1
  for (width, height) in both_sizes {
    tab.resize(width, height)
    expect_signs_in_sight(tab, ".map")
  }
}

test "the balloon doesn't hide a sign in a small picture" {
  tab = open_saved(launched(Challenge { level: :ace, seed: 67 }, List.filled(6, middle)))
  expect_signs_in_sight(tab, ".postcard:nth-child(4) .picture")
}

// A flag is most in the way when it's near the track, so half of them are drawn there.
type Percent = Int where 0 <= it <= 100
type Spot = anywhere(Percent, Percent) | by_track(Percent, Percent, Percent)

fn flag_at(spot: Spot, flight: Flight) -> Vector {
  match spot {
    :anywhere(x, y) => Vector { x: 80 * x, y: 60 * y }
    :by_track(along, x, y) => {
      pose = timeline.pose_after(flight, timeline.duration(flight) * F64(100 - along) / 100.0)
      drawing.meters(pose.place).plus(Vector { x: 10 * x - 500, y: 10 * y - 400 })
    }
  }
}

test "every sign is in sight on any flight, wherever its flag is" (
  challenge: Challenge,
  spots: [Spot; 6],
) {
  set_time_limit(5m)
  flights = challenge.round().flights
  flags = List.filled_by(6, i => flag_at(spots[i], flights[i]))
  tab = open_saved(launched(challenge, flags[..5]))

  // The pointer can't press the map's very edge, or its round corners.
  land_with_flag(tab, point(flags[5])
    .max(Point { x: 6.0, y: 6.0 })
    .min(Point { x: 794.0, y: 594.0 }))
  for (width, height) in both_sizes {
    tab.resize(width, height)
    expect_signs_in_sight(tab, ".map")
  }

  tab.click("See the debrief")
  for (width, height) in both_sizes {
    tab.resize(width, height)
    for number in 1..=6 {
      picture = ".postcard:nth-child({number}) .picture"
      expect_signs_in_sight(tab, picture)
      frame = tab.bounding_box(css(picture))
      expect tab.bounding_boxes(css("{picture} :is(.balloon, .flag)"))
        .all(it => is_inside(it, frame))
    }
  }
}
