const winds = Winds {
  puffs: Vector { x: 200, y: 0 },
  rolls: Vector { x: 0, y: -150 },
  scales: Vector { x: -100, y: 100 },
  wisps: Vector { x: 250, y: 250 },
}

fn leg(layer: Layer, minutes: Minutes) -> Leg { Leg { layer, minutes } }

test "a layer that's flown twice counts for all its minutes" {
  legs = [leg(:puffs, 3), leg(:scales, 5), leg(:rolls, 4), leg(:puffs, 6)]
  flight = Flight.of(Vector { x: 2000, y: 3000 }, winds, legs) else panic("refused")
  expect flight.waypoint(2) == Vector { x: 2100, y: 3500 }
  expect flight.landing() == Vector { x: 3300, y: 2900 }
  expect flight.drift(:puffs) == Vector { x: 1800, y: 0 }
  expect flight.drift(:wisps) == Vector {}
  expect flight.minutes() == 18
}

test "a flight may reach the margin, but not cross it" {
  expect Flight.of(Vector { x: 5300, y: 3000 }, winds, [leg(:puffs, 10)]) is not none
  expect Flight.of(Vector { x: 5301, y: 3000 }, winds, [leg(:puffs, 10)]) is none
}

test "a flight that leaves the map is refused, even if it would come back to land" {
  legs = [leg(:rolls, 10), leg(:wisps, 8)]
  launch = Vector { x: 2000, y: 1000 }
  expect fly(launch, winds, legs).is_on_map(margin: edge_margin)
  expect Flight.of(launch, winds, legs) is none
}

test "a flight needs a plan" {
  expect Flight.of(Vector { x: 2000, y: 3000 }, winds, []) is none
}
