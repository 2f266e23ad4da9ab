import random
import ./challenge { Challenge }
import ./dealer { Seed, deal }
import ./drawing { point, polar }
import ./samples { middle, planted, square_flight, square_round }

type Percent = Int where 0 <= it <= 250
data Habit { puffs: Percent, rolls: Percent, scales: Percent, wisps: Percent }

fn Habit.percents(self) -> List<Int> { [@puffs, @rolls, @scales, @wisps] }

// Where a player with this habit plants her flag, worked out a leg at a time.
fn flag_for(habit: Habit, flight: Flight) -> Vector {
  var hundredths = Vector {}
  for leg in flight.legs {
    weight = habit.percents()[Int(leg.layer)]
    hundredths = hundredths.plus(flight.winds.at(leg.layer).times(leg.minutes * weight))
  }

  flight.launch.plus(Vector { x: hundredths.x / 100, y: hundredths.y / 100 })
}

test "any steady habit is read back from any round" (challenge: Challenge, habit: Habit) {
  (level, round) = (challenge.level, challenge.round())
  readings = from_round(round, round.flights.map(flight => flag_for(habit, flight)))
  expect readings.map(reading => reading.layer) == level.layers()
  expect readings.map(reading => reading.percent()) == habit.percents()[..level.height_count]
  expect readings.all(reading => reading.margin_percent() == 0)
}

test "a flag that stops at the map's edge doesn't get one layer's habit blamed on another" {
  // When these flags were taken at face value, the scales read as a flat "too little", at 73%.
  round = deal(:pilot, 270)
  habit = Habit { puffs: 194, rolls: 100, scales: 100, wisps: 183 }
  flags = round.flights.map(flight => planted(flag_for(habit, flight)))
  expect flags.any(is_at_edge)
  expect from_round(round, flags).map(reading => reading.percent()) == [194, 100, 100, 183]
}

test "nor does a flag that's clicked a pixel short of the edge" {
  round = deal(:pilot, 270)
  habit = Habit { puffs: 194, rolls: 100, scales: 100, wisps: 183 }
  aims = round.flights.map(flight => flag_for(habit, flight))
  flags = aims.map(aim => Vector { x: aim.x.clamp(10, 7990), y: aim.y.clamp(10, 5990) })
  expect from_round(round, flags).map(reading => reading.percent()) == [194, 100, 100, 183]
}

test "a steady habit is read back from flags that can really be planted" {
  level = each(Level.all)
  var rng = random.new(2), stopped = 0, unsure = 0
  for seed in 1..=400 {
    round = deal(level, seed)
    [puffs, rolls, scales, wisps] = List.filled_by(4, _ => rng.between(0, 250)) else panic("four")
    habit = Habit { puffs, rolls, scales, wisps }
    flags = round.flights.map(flight => planted(flag_for(habit, flight)))
    if flags.any(is_at_edge) { stopped += 1 }
    readings = from_round(round, flags)
    if readings.all(reading => reading.margin is none) {
      unsure += 1
    } else {
      expect readings.map(reading => reading.percent()) == habit.percents()[..level.height_count]
    }
  }

  expect stopped >= 200 and unsure <= 4
}

// On the smallest map, 250 m is under eight pixels.
type Shortfall = Int where 0 <= it <= 250

test "a tap that falls short of the edge never gets a steady habit a wrong figure" (
  level: Level,
  seed: Seed,
  habit: Habit,
  shortfalls: [Shortfall; 6],
) {
  round = deal(level, seed)
  flags = List.filled_by(6, i => {
    (aim, short) = (flag_for(habit, round.flights[i]), shortfalls[i])
    Vector { x: aim.x.clamp(short, 8000 - short), y: aim.y.clamp(short, 6000 - short) }
  })

  // A flag is in whole meters, which can cost a point or two if the edge leaves few to go on.
  for i, reading in from_round(round, flags) {
    expect reading.margin is none or (reading.percent() - habit.percents()[i]).abs() <= 2
  }
}

test "flags that are all in the corners get no flat verdict" {
  corners = List.filled_by(6, i => Vector { x: 8000 * (i % 2), y: 6000 * (i / 3) })
  readings = from_round(deal(each(Level.all), 1), corners)
  expect readings.size >= 3 and readings.all(reading => reading.margin is none)
}

test "clues that can't tell two layers apart get no flat verdict, however many there are" {
  // The flags' eastings are all lost, and only those show the puffs and the scales.
  round = square_round()
  flags = round.flights.map(flight => Vector { x: 8000, y: flight.landing().y })
  expect from_round(round, flags).all(reading => reading.margin is none)
}

// Numbers past either end stop at the edge, so about half of these coordinates lie on it.
type Aim = Int where -8 <= it <= 24

test "any six flags get a reading" (level: Level, seed: Seed, aims: [(Aim, Aim); 6]) {
  flags = aims.map(((x, y)) => planted(Vector { x: 500 * x, y: 400 * y }))
  readings = from_round(deal(level, seed), flags)
  expect readings.map(reading => reading.layer) == level.layers()
  expect readings.all(reading => reading.weight.is_finite() and (reading.margin else 0.0) >= 0.0)
}

// For each layer, how far its reading moves when each coordinate in turn is 50 m off.
fn pulls(round: Round) -> List<List<F64>> {
  landings = round.flights.map(flight => flight.landing())
  var found = List.filled(round.level.height_count, List<F64>())
  for i in 0..landings.size {
    for slip in [Vector { x: 50 }, Vector { y: 50 }] {
      var flags = copy landings
      flags[i] = flags[i].plus(slip)
      for k, reading in from_round(round, flags) { found[k].push((reading.weight - 1.0).abs()) }
    }
  }

  found
}

// The furthest that a perfect player's reading can be from 100%, if each flag is up to 50 m off
// along each axis. The fit is linear, so each coordinate's worst pull can be added up.
fn worst_blur(round: Round) -> F64 {
  pulls(round).map(layer => math.sum(layer)).max() else panic("a round has layers")
}

// Her margin is widest if the fit explains none of the twelve slips, and has only eight to spare.
fn worst_margin(round: Round) -> F64 {
  most = pulls(round).map(layer => math.dot(layer, layer)).max() else panic("a round has layers")
  2.75 * (most * 12.0 / 8.0).sqrt()
}

test "the arrow keys' steps of 100 m can't spoil a perfect reading" (level: Level, seed: Seed) {
  set_time_limit(2m)
  for drill in level.drills() {
    round = deal(level, seed, drill)
    (blur, margin) = (worst_blur(round), worst_margin(round))
    for weight in [1.0 - blur, 1.0 + blur] {
      expect Reading { layer: :puffs, weight, margin }.verdict() == :about_right
    }
  }
}

// slow/every_round.stet found these.
test "the rounds that the arrow keys blur the most" {
  expect worst_blur(deal(:student, 306_007)).is_near(0.0984, 0.0001)
  expect worst_blur(deal(:pilot, 67_968)).is_near(0.1014, 0.0001)
  expect worst_blur(deal(:ace, 95_665)).is_near(0.0926, 0.0001)
}

test "a slip that no habit explains widens the margins" {
  // Both flags are 520 m too far east, on flights whose scales blow opposite ways. The puffs' own
  // signal is 2 * (200² + 800² + 600²), so their weight rises by 2 * 200 * 520 / 2,080,000. That
  // leaves 520,000 m² unexplained, and 2.75 * sqrt(520,000 / 8 / 2,080,000) is 0.49.
  round = square_round()
  var flags = round.flights.map(flight => flight.landing())
  flags[0].x += 520
  flags[1].x += 520
  readings = from_round(round, flags)
  expect readings.map(reading => reading.percent()) == [110, 100, 100, 100]
  expect readings.map(reading => reading.margin_percent()) == [49, 54, 66, 46]
}

test "the margin holds a shaky player's true weight about 39 times in 40" {
  var rng = random.new(1), held = 0

  // The second habit carries a flag to the map's edge in most rounds.
  habit = each(
    Habit { puffs: 130, rolls: 100, scales: 70, wisps: 100 },
    Habit { puffs: 220, rolls: 100, scales: 30, wisps: 200 },
  )

  for seed in 1..=250 {
    round = deal(:pilot, seed)
    flags = round.flights.map(flight => flag_for(habit, flight).plus(Vector {
      x: (400.0 * rng.normal()).to_int_clamped(),
      y: (400.0 * rng.normal()).to_int_clamped(),
    }))

    for i, reading in from_round(round, flags.map(planted)) {
      if (reading.weight - F64(habit.percents()[i]) / 100.0).abs() <= (reading.margin else 0.0) {
        held += 1
      }
    }
  }

  expect 960 <= held <= 990
}

test "one flag shares the blame between the layers that point along the miss" {
  // The puffs go 400 m east and the scales 200 m west, and the flag is 300 m too far east.
  flight = square_flight(-1, [4, 5, 2, 3])
  readings = from_one_flag(flight, Layer.all, middle.plus(Vector { x: 500, y: 200 }))
  expect readings.map(reading => reading.percent()) == [160, 100, 70, 100]
}

test "the weights from one flag lead back to that flag" (level: Level, seed: Seed, habit: Habit) {
  flight = deal(level, seed).flights[0]
  flag = flag_for(habit, flight)
  var east = F64(flight.launch.x), south = F64(flight.launch.y)
  for reading in from_one_flag(flight, level.layers(), flag) {
    east += reading.weight * F64(flight.drift(reading.layer).x)
    south += reading.weight * F64(flight.drift(reading.layer).y)
  }

  expect east.is_near(F64(flag.x), 1.0) and south.is_near(F64(flag.y), 1.0)
}

test "a coordinate at the edge leaves one fewer to spare, and the margins are wider for it" {
  // This is the slip above, with the last flight's southing lost. The puffs' margin is now
  // 2.84 * sqrt(520,000 / 7 / 2,080,000), which is 0.54.
  round = square_round()
  var flags = round.flights.map(flight => flight.landing())
  flags[0].x += 520
  flags[1].x += 520
  flags[5].y = each(0, 6000)
  readings = from_round(round, flags)
  expect readings.map(reading => reading.percent()) == [110, 100, 100, 100]
  expect readings[0].margin_percent() == 54
}

fn scatter(edit rng: random.Rng, meters: F64) -> Vector {
  Vector {
    x: (meters * rng.normal()).round().to_int_clamped(),
    y: (meters * rng.normal()).round().to_int_clamped(),
  }
}

test "a player with no habit is told flatly of one in at most one round in ten" {
  set_time_limit(5m)
  level = each(Level.all)
  rounds = List.filled_by(3000, i => deal(level, i + 1))
  var rng = random.new(3)
  for meters in [100.0, 300.0, 600.0, 1200.0] {
    var accused = 0
    for round in rounds {
      flags = round.flights.map(flight => planted(flight.landing().plus(scatter(edit rng, meters))))
      if from_round(round, flags).any(reading => reading.verdict() is :too_much | :too_little) {
        accused += 1
      }
    }

    expect accused <= rounds.size / 10
  }
}

test "a margin holds 39 times in 40, however few coordinates count" {
  set_time_limit(2m)
  round = square_round()
  counted = each(5..=12)
  var rng = random.new(counted), missed = 0
  for _ in 0..10_000 {
    flags = round.flights.map(flight => flight.landing().plus(scatter(edit rng, 300.0)))
    readings = fit(Layer.all, clues_from(round, flags)[..counted]) else panic("one is to spare")
    missed += readings.count(reading => (reading.weight - 1.0).abs() > (reading.margin else 0.0))
  }

  // One in 40 would be 1,000 of these 40,000 readings.
  expect 850 <= missed <= 1150
}

// A few thousand players draw their rounds from a few hundred, which are slow to deal.
fn some_rounds(level: Level, drills: [Layer?]) -> List<Round> {
  List.filled_by(300, i => deal(level, i + 1, drills[i % drills.size]))
}

// Five different rounds, flown by a player who gives the puffs this percent.
fn fly_five(edit rng: random.Rng, rounds: [Round], puffs: Percent, meters: F64) -> List<Flown> {
  habit = Habit { puffs, rolls: 100, scales: 100, wisps: 100 }
  first = rng.below(rounds.size - 4)
  rounds[first..first + 5].map(round => Flown {
    round,
    flags: round.flights.map(
      flight => planted(flag_for(habit, flight).plus(scatter(edit rng, meters)))
    ),
  })
}

test "a player with no habit is told flatly of one in at most one in ten, over one to five rounds" {
  set_time_limit(5m)
  level = each(Level.all)
  var rng = random.new(4)

  // She plays only plain rounds, only one layer's drills, or a mix of them all.
  for drills in level.drills().map(drill => List.filled(1, drill)) + [level.drills()] {
    rounds = some_rounds(level, drills)
    for meters in [300.0, 600.0] {
      players = List.filled_by(3000, _ => fly_five(edit rng, rounds, 100, meters))
      for count in 1..=5 {
        accused = players.count(flown => {
          from_rounds(level, flown[..count])
            .any(reading => reading.verdict() is :too_much | :too_little)
        })

        expect accused <= 300
      }
    }
  }
}

// She weighs every layer truly on average, but misjudges each one's speed afresh by 20% and its
// heading by 5°, and her flag then slips 100 m on each axis.
fn misjudged(edit rng: random.Rng, round: Round) -> Flown {
  flags = round.flights.map(flight => {
    var aim = point(flight.launch.plus(scatter(edit rng, 100.0)))
    for layer in round.level.layers() {
      drift = point(flight.drift(layer))
      heading = drift.y.atan2(drift.x) + 5.0.to_radians() * rng.normal()
      aim += polar(drift.length() * (1.0 + 0.2 * rng.normal()), heading)
    }

    planted(drawing.meters(aim))
  })

  Flown { round, flags }
}

test "errors of speed mislead one round as often as README.md says, but not five rounds" {
  set_time_limit(5m)
  (level, percent) = each((Level.student, 11), (Level.pilot, 15), (Level.ace, 14))
  rounds = List.filled_by(3004, i => deal(level, i + 1))
  var rng = random.new(6), by_one = 0, by_five = 0
  for first in 0..3000 {
    flown = rounds[first..first + 5].map(round => misjudged(edit rng, round))
    by_one += flown.count(it => from_round(it.round, it.flags).any(Reading.is_flatly_off))
    if from_rounds(level, flown).any(Reading.is_flatly_off) { by_five += 1 }
  }

  expect (F64(by_one) / 150.0).is_near(F64(percent), 1.0)
  expect by_five <= 300
}

test "seven in ten who give the puffs 75% are told so flatly, after five rounds" {
  set_time_limit(2m)
  level = each(Level.all)
  rounds = some_rounds(level, [none])
  var rng = random.new(5)
  players = List.filled_by(3000, _ => fly_five(edit rng, rounds, 75, 600.0))
  expect players.count(flown => from_rounds(level, flown)[0].verdict() == :too_little) >= 2100
}

test "a margin is 2.75 standard errors, however many flags there are" {
  // This is the slip above, five times over. The puffs' signal and what's unexplained both grow
  // fivefold, so their margin is 2.75 * sqrt(520,000 / 56 / 2,080,000), which is 0.1837.
  round = square_round()
  var flags = round.flights.map(flight => flight.landing())
  flags[0].x += 520
  flags[1].x += 520
  puffs = from_rounds(:pilot, List.filled(5, Flown { round, flags }))[0]
  expect puffs.percent() == 110 and (puffs.margin else 0.0).is_near(0.1837, 0.0001)
}
