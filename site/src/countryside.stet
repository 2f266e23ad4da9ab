// Makes up the land under a flight. It has no say in the rules, but gives the eye landmarks to
// judge a drift by. Shapes of one kind share a single SVG path, which keeps the page light.
import math { tau }
import random { Rng }
import ./drawing { Point, curve_along, disc, height, polar, polygon, width }

pub const crop_count = 6
const field_size = 52.0

const village_names: List<Text> = [
  "Thornby", "Ashwick", "Mill End", "Foxholt", "Larkhill", "Oxley", "Fernlea", "Cold Harbor",
  "Wrenford", "Elmstow", "Nettlebed", "Highmoor", "Sallow", "Barleigh", "Owlpen", "Stonecross",
]

pub data Village { key name: Text, center: Point }

pub data Countryside {
  crops: List<Text>,
  trees: Text = "",
  river: Text,
  roads: Text,
  houses: Text,
  villages: List<Village>,
}

pub fn Countryside.new(seed: Int, flight_number: Int) -> Countryside {
  var rng = random.stream(seed, flight_number)
  villages = found_villages(edit rng)
  var land = Countryside {
    crops: List.filled(crop_count, Text()),
    river: curve_along(river_course(edit rng)),
    roads: roads_between(edit rng, villages),
    houses: villages.map(village => houses_round(edit rng, village.center)).join(""),
    villages,
  }

  for field in survey_fields(edit rng) { land.sow(edit rng, field) }
  land
}

fn Countryside.sow(edit self, edit rng: Rng, field: [Point]) {
  @crops[rng.below(crop_count)].add(polygon(field))
  if not rng.chance(0.09) { return }
  for _ in 0..16 {
    across = rng.float()
    trunk = field[0].mix(field[1], across).mix(field[3].mix(field[2], across), rng.float())
    @trees.add(disc(trunk, 4.0 + 3.5 * rng.float()))
  }
}

// A grid that's turned and shaken, with some of its cells split in two.
fn survey_fields(edit rng: Rng) -> List<List<Point>> {
  side = 22
  turn = polar(1.0, 0.2 + rng.float())
  posts = List.filled_by(side * side, i => {
    place = Point { x: F64(i % side - side / 2), y: F64(i / side - side / 2) } * field_size
    place.rotate(turn) + Point { x: width, y: height } / 2.0 + scatter(edit rng, 15.0)
  })

  var fields = List<List<Point>>()
  for row in 0..side - 1 {
    for column in 0..side - 1 {
      at = row * side + column
      (a, b, c, d) = (posts[at], posts[at + 1], posts[at + side + 1], posts[at + side])
      if not is_near_map(a) { continue }
      if rng.chance(0.35) {
        (top, bottom) = (a.mix(b, 0.5), d.mix(c, 0.5))
        fields.push([a, top, bottom, d])
        fields.push([top, b, c, bottom])
      } else {
        fields.push([a, b, c, d])
      }
    }
  }

  fields
}

fn is_near_map(place: Point) -> Bool {
  reach = 2.0 * field_size
  -reach < place.x < width + reach and -reach < place.y < height + reach
}

fn scatter(edit rng: Rng, radius: F64) -> Point {
  polar(radius * rng.float().sqrt(), tau * rng.float())
}

// The river runs across the middle of the map, and the villages keep to either side of it.
fn river_course(edit rng: Rng) -> List<Point> {
  List.filled_by(12, i => Point {
    x: 80.0 * F64(i) - 40.0,
    y: height / 2.0 + 170.0 * (rng.float() - 0.5),
  })
}

fn found_villages(edit rng: Rng) -> List<Village> {
  names = rng.sample(village_names, 3)
  first_bank = rng.below(2)
  List.filled_by(names.size, i => {
    bank = if i % 2 == first_bank { 0.22 } else { 0.78 }
    site = Point { x: width * (0.18 + 0.32 * F64(i)), y: height * bank }
    Village { name: names[i], center: site + scatter(edit rng, 55.0) }
  })
}

fn roads_between(edit rng: Rng, villages: [Village]) -> Text {
  stops = villages.map(village => village.center)
  var route = [Point { x: -20.0, y: height * rng.float() }] + stops
  route.push(Point { x: width + 20.0, y: height * rng.float() })
  var roads = ""
  for i in 1..route.size {
    (from, to) = (route[i - 1], route[i])
    bends = [0.33, 0.66].map(along => from.mix(to, along) + scatter(edit rng, 40.0))
    roads.add(curve_along([from, bends[0], bends[1], to]))
  }

  roads
}

fn houses_round(edit rng: Rng, center: Point) -> Text {
  var houses = ""
  for i in 1..=14 {
    // Turning by the golden angle spreads the houses evenly, as it does a sunflower's seeds.
    site = center + polar(6.0 * F64(i).sqrt(), 2.4 * F64(i))
    ridge = polar(3.4, tau * rng.float())
    eave = ridge.perpendicular() * 0.65
    houses.add(polygon([
      site + ridge + eave,
      site + ridge - eave,
      site - ridge - eave,
      site - ridge + eave,
    ]))
  }

  houses
}
