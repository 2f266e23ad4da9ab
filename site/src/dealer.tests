fn degrees_between(a: Vector, b: Vector) -> F64 {
  cross = F64(a.x * b.y - a.y * b.x)
  cross.abs().atan2(F64(a.dot(b))).to_degrees()
}

test "every flight that's dealt can be played" (level: Level, seed: Seed) {
  set_time_limit(2m)
  for flight in level.drills().flat_map(drill => deal(level, seed, drill).flights) {
    expect flight.legs.all(leg => 2 <= leg.minutes <= 9)
    expect flight.legs.size == level.leg_count and flight.minutes() <= 26
    expect flight.landing().minus(flight.launch).length() >= 1800
    for i in 1..flight.legs.size {
      (before, after) = (flight.legs[i - 1].layer, flight.legs[i].layer)
      expect before != after
      expect degrees_between(flight.winds.at(before), flight.winds.at(after)) < 146.0
    }

    for a in level.layers() {
      expect 169 <= flight.winds.at(a).length() <= 361
      for b in level.layers() {
        // Rounding a wind to whole meters can turn it by a third of a degree.
        expect a == b or degrees_between(flight.winds.at(a), flight.winds.at(b)) > 49.0
      }
    }
  }
}

test "a seed always deals the same round, and another seed deals another" {
  expect deal(:pilot, 7) == deal(:pilot, 7)
  expect deal(:pilot, 7) != deal(:pilot, 8)
}

test "dealing gets past a plan that's too short for any wind to carry far enough" {
  expect deal(:student, 306_655).flights.size == 6
  for seed in 1..=300 { expect deal(:student, seed).flights.size == 6 }
}

// Saved rounds and links hold only a seed. If this fails, they now lead to other flights, so give
// the saved round a new key, or old flags will be scored against new landings.
test "a seed deals the flights that it always has" {
  expect deal(:student, 1).flights[5].landing() == Vector { x: 6751, y: 4099 }
  expect deal(:pilot, 1).flights[5].landing() == Vector { x: 1184, y: 4024 }
  expect deal(:ace, 1).flights[5].landing() == Vector { x: 5854, y: 3352 }
}

// The digest covers every part of every flight.
test "many seeds deal the flights that they always have" {
  var rounds = List<Round>()
  for level in Level.all {
    for seed in 1..=most_seeds by 9973 { rounds.push(deal(level, seed)) }
  }

  expect digest_of(rounds) == 899_469_507
}

test "many seeds deal the drills that they always have" {
  var rounds = List<Round>()
  for level in Level.all {
    for layer in level.layers() {
      for seed in 1..=most_seeds by 99_991 { rounds.push(deal(level, seed, layer)) }
    }
  }

  expect digest_of(rounds) == 251_901_230
}

fn digest_of(rounds: [Round]) -> Int {
  var digest = 0
  for flight in rounds.flat_map(round => round.flights) {
    for done in 0..=flight.legs.size {
      place = flight.waypoint(done)
      layer = flight.legs.get(done).map(leg => Int(leg.layer)) else 0
      for number in [place.x, place.y, layer] { digest = (digest * 8191 + number) % 1_000_000_007 }
    }
  }

  digest
}

test "each flight of a drill uses every layer, and its own the longest" (level: Level, seed: Seed) {
  set_time_limit(2m)
  for layer in level.layers() {
    for flight in deal(level, seed, layer).flights {
      var minutes = List.filled(level.height_count, 0)
      for leg in flight.legs { minutes[Int(leg.layer)] += leg.minutes }
      expect not minutes.has(0) and minutes.count(stay => stay >= minutes[Int(layer)]) == 1
    }
  }
}

test "no flight of a sky gives away one of its drills'" (level: Level, seed: Seed) {
  set_time_limit(2m)
  flights = level.drills().flat_map(drill => deal(level, seed, drill).flights)
  expect Set.of(flights.map(flight => flight.winds)).size == 6 * (1 + level.height_count)
}
