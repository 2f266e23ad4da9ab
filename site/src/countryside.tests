import ./drawing

test "every countryside has each crop, and three different villages on the map" (seed: u16) {
  land = Countryside(seed, 1)
  expect land.crops.all(crop => not crop.is_empty())
  expect Set.of(land.villages.map(village => village.name)).size == 3
  expect land.villages.all(village => drawing.meters(village.center).is_on_map(margin: 500))
}
