// Worked sums, and steady habits that are read back. simulations.tests has the shaky players.
import ./challenge { Challenge }
import ./dealer { Seed, deal }
import ./samples { middle, planted, square_flight, square_round }

pub type Percent = Int where 0 <= it <= 250
pub data Habit { puffs: Percent, rolls: Percent, scales: Percent, wisps: Percent }

pub fn Habit.percents(self) -> List<Int> { [@puffs, @rolls, @scales, @wisps] }

// Where a player with this habit plants her flag, worked out a leg at a time.
pub fn flag_for(habit: Habit, flight: Flight) -> Vector {
  var hundredths = Vector {}
  for leg in flight.legs {
    weight = habit.percents()[Int(leg.layer)]
    hundredths = hundredths.plus(flight.winds.at(leg.layer).times(leg.minutes * weight))
  }

  flight.launch.plus(Vector { x: hundredths.x / 100, y: hundredths.y / 100 })
}

// The fit of just a round's first few coordinates, for simulations.tests.
pub fn fit_first(count: Int, round: Round, flags: [Vector]) -> List<Reading>? {
  fit(round.level.layers(), clues_from(round, flags)[..count])
}

test "any steady habit is read back from any round" (challenge: Challenge, habit: Habit) {
  (level, round) = (challenge.level, challenge.round())
  readings = from_round(round, round.flights.map(flight => flag_for(habit, flight)))
  expect readings.map(reading => reading.layer) == level.layers()
  expect readings.map(reading => reading.percent()) == habit.percents()[..level.height_count]
  expect readings.all(reading => reading.margin_percent() == 0)
}

test "a flag that stops at the map's edge doesn't get one layer's habit blamed on another" {
  // When these flags were taken at face value, the scales read as a flat "too little", at 73%.
  round = deal(:pilot, 270)
  habit = Habit { puffs: 194, rolls: 100, scales: 100, wisps: 183 }
  flags = round.flights.map(flight => planted(flag_for(habit, flight)))
  expect flags.any(is_at_edge)
  expect from_round(round, flags).map(reading => reading.percent()) == [194, 100, 100, 183]
}

test "a flag that's a pixel short of the edge doesn't get one layer's habit blamed on another" {
  round = deal(:pilot, 270)
  habit = Habit { puffs: 194, rolls: 100, scales: 100, wisps: 183 }
  aims = round.flights.map(flight => flag_for(habit, flight))
  flags = aims.map(aim => Vector { x: aim.x.clamp(10, 7990), y: aim.y.clamp(10, 5990) })
  expect from_round(round, flags).map(reading => reading.percent()) == [194, 100, 100, 183]
}

// On the smallest map, 250 m is under eight pixels.
type Shortfall = Int where 0 <= it <= 250

test "a tap that falls short of the edge never gets a steady habit a wrong figure" (
  level: Level,
  seed: Seed,
  habit: Habit,
  shortfalls: [Shortfall; 6],
) {
  round = deal(level, seed)
  flags = List.filled_by(6, i => {
    (aim, short) = (flag_for(habit, round.flights[i]), shortfalls[i])
    Vector { x: aim.x.clamp(short, 8000 - short), y: aim.y.clamp(short, 6000 - short) }
  })

  // A flag is in whole meters, which can cost a point or two if the edge leaves few to go on.
  for i, reading in from_round(round, flags) {
    expect reading.margin is none or (reading.percent() - habit.percents()[i]).abs() <= 2
  }
}

test "flags that are all in the corners get no flat verdict" {
  corners = List.filled_by(6, i => Vector { x: 8000 * (i % 2), y: 6000 * (i / 3) })
  readings = from_round(deal(each(Level.all), 1), corners)
  expect readings.size >= 3 and readings.all(reading => reading.margin is none)
}

test "clues that can't tell two layers apart get no flat verdict, however many there are" {
  // The flags' eastings are all lost, and only those show the puffs and the scales.
  round = square_round()
  flags = round.flights.map(flight => Vector { x: 8000, y: flight.landing().y })
  expect from_round(round, flags).all(reading => reading.margin is none)
}

// Numbers past either end stop at the edge, so about half of these coordinates lie on it.
type Aim = Int where -8 <= it <= 24

test "any six flags get a reading" (level: Level, seed: Seed, aims: [(Aim, Aim); 6]) {
  flags = aims.map(((x, y)) => planted(Vector { x: 500 * x, y: 400 * y }))
  readings = from_round(deal(level, seed), flags)
  expect readings.map(reading => reading.layer) == level.layers()
  expect readings.all(reading => reading.weight.is_finite() and (reading.margin else 0.0) >= 0.0)
}

// For each layer, how far its reading moves when each coordinate in turn is 50 m off.
fn pulls(round: Round) -> List<List<F64>> {
  landings = round.flights.map(flight => flight.landing())
  var found = List.filled(round.level.height_count, List<F64>())
  for i in 0..landings.size {
    for slip in [Vector { x: 50 }, Vector { y: 50 }] {
      var flags = copy landings
      flags[i] = flags[i].plus(slip)
      for k, reading in from_round(round, flags) { found[k].push((reading.weight - 1.0).abs()) }
    }
  }

  found
}

// The furthest that a perfect player's reading can be from 100%, if each flag is up to 50 m off
// along each axis. The fit is linear, so each coordinate's worst pull can be added up.
fn worst_blur(round: Round) -> F64 {
  pulls(round).map(layer => math.sum(layer)).max() else panic("a round has layers")
}

// Her margin is widest if the fit explains none of the twelve slips, and has only eight to spare.
fn worst_margin(round: Round) -> F64 {
  most = pulls(round).map(layer => math.dot(layer, layer)).max() else panic("a round has layers")
  2.75 * (most * 12.0 / 8.0).sqrt()
}

test "the arrow keys' steps of 100 m can't spoil a perfect reading" (level: Level, seed: Seed) {
  set_time_limit(2m)
  for drill in level.drills() {
    round = deal(level, seed, drill)
    (blur, margin) = (worst_blur(round), worst_margin(round))
    for weight in [1.0 - blur, 1.0 + blur] {
      expect Reading { layer: :puffs, weight, margin }.verdict() == :about_right
    }
  }
}

// slow/every_round.stet found these.
test "the rounds that the arrow keys blur the most" {
  expect worst_blur(deal(:student, 306_007)).is_near(0.0984, 0.0001)
  expect worst_blur(deal(:pilot, 67_968)).is_near(0.1014, 0.0001)
  expect worst_blur(deal(:ace, 95_665)).is_near(0.0926, 0.0001)
}

// The first two flags are 520 m too far east, on flights whose scales blow opposite ways.
fn slipped_round() -> Flown {
  round = square_round()
  var flags = round.flights.map(flight => flight.landing())
  flags[0].x += 520
  flags[1].x += 520
  Flown { round, flags }
}

test "a slip that no habit explains widens the margins" {
  // The puffs' own signal is 2 * (200² + 800² + 600²), so their weight rises by 2 * 200 * 520 /
  // 2,080,000. That leaves 520,000 m² unexplained, and 2.75 * sqrt(520,000 / 8 / 2,080,000) is
  // 0.49.
  slipped = slipped_round()
  readings = from_round(slipped.round, slipped.flags)
  expect readings.map(reading => reading.percent()) == [110, 100, 100, 100]
  expect readings.map(reading => reading.margin_percent()) == [49, 54, 66, 46]
}

test "a coordinate at the edge leaves one fewer to spare, and the margins are wider for it" {
  // With the last flight's southing lost, the puffs' margin is
  // 2.84 * sqrt(520,000 / 7 / 2,080,000), which is 0.54.
  var slipped = slipped_round()
  slipped.flags[5].y = each(0, 6000)
  readings = from_round(slipped.round, slipped.flags)
  expect readings.map(reading => reading.percent()) == [110, 100, 100, 100]
  expect readings[0].margin_percent() == 54
}

test "a margin is 2.75 standard errors, however many flags there are" {
  // Over five such rounds, the puffs' signal and what's unexplained both grow fivefold, so their
  // margin is 2.75 * sqrt(520,000 / 56 / 2,080,000), which is 0.1837.
  puffs = from_rounds(:pilot, List.filled(5, slipped_round()))[0]
  expect puffs.percent() == 110 and (puffs.margin else 0.0).is_near(0.1837, 0.0001)
}

test "one flag shares the blame between the layers that point along the miss" {
  // The puffs go 400 m east and the scales 200 m west, and the flag is 300 m too far east.
  flight = square_flight(-1, [4, 5, 2, 3])
  readings = from_one_flag(flight, Layer.all, middle.plus(Vector { x: 500, y: 200 }))
  expect readings.map(reading => reading.percent()) == [160, 100, 70, 100]
}

test "the weights from one flag lead back to that flag" (level: Level, seed: Seed, habit: Habit) {
  flight = deal(level, seed).flights[0]
  flag = flag_for(habit, flight)
  var east = F64(flight.launch.x), south = F64(flight.launch.y)
  for reading in from_one_flag(flight, level.layers(), flag) {
    east += reading.weight * F64(flight.drift(reading.layer).x)
    south += reading.weight * F64(flight.drift(reading.layer).y)
  }

  expect east.is_near(F64(flag.x), 1.0) and south.is_near(F64(flag.y), 1.0)
}
