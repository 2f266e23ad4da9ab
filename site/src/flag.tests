// A flag by the map's edge, which markers.stet mirrors to keep it whole.
import test_tabs { BoundingBox, BrowserTab, css }
import ./challenge { Challenge }
import ./drawing { Point, point }
import ./opening { open_game }
import ./player { is_near, land_with_flag, place_of }
import ./route { both_sizes, expect_signs_in_sight }
import ./screens { expect_in_sight, is_inside, screens }

with test_tabs

test "a flag at the north edge is whole on the map, clear of the signs, and scores as it did" {
  tab = open_game("/?level=pilot&sky=21")
  land_with_flag(tab, Point { x: 400.0, y: 6.0 })
  expect place_of(tab, ".flag") == Point { x: 400.0, y: 6.0 }
  expect tab.texts(css(".points, .miss")) == ["29 points", "1,863 m"]
  for (width, height) in both_sizes {
    tab.resize(width, height)
    expect_signs_in_sight(tab, ".map")
    map = tab.bounding_box(css(".map"))
    expect tab.bounding_boxes(css(".pole, .cloth")).all(part => is_inside(part, map))
  }
}

// A flag is up to 700 m from one edge, level with the middle of a leg, where a sign would go.
type Edge = north | east | south | west
type Inset = Int where 0 <= it <= 700

fn flag_by(edge: Edge, inset: Inset, level_with: Point) -> Point {
  near = F64(inset) / 10.0
  match edge {
    :north => Point { ..level_with, y: near }
    :east => Point { ..level_with, x: 800.0 - near }
    :south => Point { ..level_with, y: 600.0 - near }
    :west => Point { ..level_with, x: near }
  }
}

test "a flag by any edge is on the map and in sight, on any screen, and the signs keep clear" (
  challenge: Challenge,
  edge: Edge,
  inset: Inset,
  screen_number: u8,
) {
  set_time_limit(5m)
  fly_by_edge(challenge, edge, inset, screens[Int(screen_number) % screens.size])
}

// Few flights come this near to a flag that hangs down, and there a sign would lie under it.
test "a sign makes way for a mirrored flag" {
  fly_by_edge(Challenge { level: :ace, seed: 31 }, :north, 350, (568, 320))
}

fn fly_by_edge(challenge: Challenge, edge: Edge, inset: Inset, screen: (Int, Int)) {
  flight = challenge.round().flights[0]
  foot = List
      .filled_by(flight.legs.size, leg => {
        midway = point(flight.waypoint(leg)).mix(point(flight.waypoint(leg + 1)), 0.5)
        (midway, flag_by(edge, inset, midway))
      })
      .min_by(((midway, flag)) => (flag - midway).length().to_int_clamped())?.1
    else panic("a flight has legs")
  tab = open_game("/{challenge.query()}")
  tab.click("See the pilot's plan")
  drag_flag(tab, foot)
  tab.resize(screen.0, screen.1)
  for step in ["Launch", "Skip to the landing"] {
    expect_flag_in_sight(tab, foot, screen)
    tab.click(step)
  }

  expect_flag_in_sight(tab, foot, screen)
  expect_signs_in_sight(tab, ".map")
}

// The pointer can't press the map's very edge.
fn drag_flag(tab: BrowserTab, to: Point) {
  tab.point_at("Map", 400.0, 300.0)
  tab.pointer_down()
  tab.point_at("Map", to.x, to.y)
  tab.pointer_up()
}

// A pole that's on the edge has a box of no width, which rounding can put a hair outside.
fn expect_flag_in_sight(tab: BrowserTab, foot: Point, screen: (Int, Int)) {
  expect_in_sight(tab, [".map .flag"], screen)
  map = tab.bounding_box(css(".map"))
  frame = BoundingBox {
    x: map.x - 0.1,
    y: map.y - 0.1,
    width: map.width + 0.2,
    height: map.height + 0.2,
  }

  expect tab.bounding_boxes(css(".pole, .cloth")).all(part => is_inside(part, frame))
  dot = tab.bounding_box(css(".foot"))
  drawn = Point { x: dot.x + dot.width / 2.0 - map.x, y: dot.y + dot.height / 2.0 - map.y }
  expect is_near(drawn * (800.0 / map.width), foot, within: 1.5)
}
