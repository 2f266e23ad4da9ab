import test_tabs { BoundingBox, BrowserTab, css }
import ./challenge { Challenge }
import ./drawing { Point, point }
import ./ground { Vector }
import ./player {
  is_near, land_with_flag, numbers_in, open_debrief, open_game, open_save, place_of,
}

with test_tabs

// Each leg has a sign on its own line, and the signs' middles are more than this far apart. A sign
// is 24 wide, and the shape on it is 21.
fn expect_clear_signs(tab: BrowserTab, picture: Str, apart: F64) {
  signs = List.filled_by(tab.count(css("{picture} .track")), i => {
    place_of(tab, "{picture} .emblem:nth-child({i + 1})")
  })

  expect signs.size >= 3
  for i, sign in signs {
    expect signs[..i].all(other => not is_near(sign, other, within: apart))
    ends = numbers_in(tab.attribute(css("{picture} .track:nth-child({i + 1}) .line"), "d") else "")
    (from, to) = (Point { x: ends[0], y: ends[1] }, Point { x: ends[2], y: ends[3] })
    expect is_near(sign, from.mix(to, min((sign - from).length() / (to - from).length(), 1.0)))
  }
}

test "legs that cross at their middles both show their layer's shape" {
  tab = open_game("/?level=pilot&sky=77")
  tab.click("See the pilot's plan")
  for key in ["up", "enter"] { tab.press(key) }
  tab.click("Skip to the landing")
  expect_clear_signs(tab, ".map", 22.5)
}

// The most knotted track that the dealer makes only has room for 19.
test "no sign hides another, on any flight" (challenge: Challenge) {
  set_time_limit(5m)
  tab = open_debrief(challenge, List.filled(6, Vector {}))
  for number in 1..=6 {
    expect_clear_signs(tab, ".postcard:nth-child({number})", 19.0)
  }
}

// Whether any of a round sign is inside this box.
fn touches(sign: BoundingBox, box: BoundingBox) -> Bool {
  middle = Point { x: sign.x + sign.width / 2.0, y: sign.y + sign.height / 2.0 }
  corner = Point { x: box.x, y: box.y }
  nearest = middle.max(corner).min(corner + Point { x: box.width, y: box.height })
  is_near(middle, nearest, within: sign.width / 2.0)
}

fn is_inside(part: BoundingBox, frame: BoundingBox) -> Bool {
  frame.x <= part.x <= frame.x + frame.width - part.width
    and frame.y <= part.y <= frame.y + frame.height - part.height
}

// The balloon and the flag are drawn larger on a phone.
const both_sizes = [(1280, 800), (375, 600)]

// Every leg's sign is whole in the picture, and neither covers a marker nor is covered by one.
fn expect_signs_in_sight(tab: BrowserTab, picture: Str) {
  frame = tab.bounding_box(css(picture))
  signs = tab.bounding_boxes(css("{picture} .emblem circle"))
  markers = tab.bounding_boxes(css("{picture} :is(.balloon, .flag, .scale)"))
  expect signs.size == tab.count(css("{picture} .track")) and markers.size >= 2
  for sign in signs {
    expect is_inside(sign, frame) and markers.all(marker => not touches(sign, marker))
  }
}

test "neither the balloon nor the flag hides a sign on the map" {
  flight = Challenge { level: :student, seed: 76 }.round().flights[0]
  first_leg = point(flight.waypoint(0)).mix(point(flight.waypoint(1)), 0.5)
  tab = open_game("/?level=student&sky=76")
  land_with_flag(tab, each(Point { x: 400.0, y: 300.0 }, first_leg + Point { x: 0.0, y: 25.0 }))
  for (width, height) in both_sizes {
    tab.resize(width, height)
    expect_signs_in_sight(tab, ".map")
  }
}

test "nor does the balloon hide one in a small picture" {
  tab = open_save(Challenge { level: :ace, seed: 67 }, List.filled(6, Vector { x: 4000, y: 3000 }))
  expect_signs_in_sight(tab, ".postcard:nth-child(4) .picture")
}
