import random
import ./dealer { Seed, deal }
import ./round { Level }
import ./samples { middle, square_flight, square_round }

type Percent = Int where 0 <= it <= 250
data Habit { puffs: Percent, rolls: Percent, scales: Percent, wisps: Percent }

fn Habit.percents(self) -> List<Int> { [@puffs, @rolls, @scales, @wisps] }

// Where a player with this habit plants her flag, worked out a leg at a time.
fn flag_for(habit: Habit, flight: Flight) -> Vector {
  var hundredths = Vector {}
  for leg in flight.legs {
    weight = habit.percents()[Int(leg.layer)]
    hundredths = hundredths.plus(flight.winds.at(leg.layer).times(leg.minutes * weight))
  }

  flight.launch.plus(Vector { x: hundredths.x / 100, y: hundredths.y / 100 })
}

test "any steady habit is read back from any round" (level: Level, seed: Seed, habit: Habit) {
  round = deal(level, seed)
  readings = from_round(round, round.flights.map(flight => flag_for(habit, flight)))
  expect readings.map(reading => reading.layer) == level.layers()
  expect readings.map(reading => reading.percent()) == habit.percents()[..level.height_count]
  expect readings.all(reading => reading.margin_percent() == 0)
}

test "a slip that no habit explains widens the margins" {
  // Both flags are 520 m too far east, on flights whose scales blow opposite ways. The puffs' own
  // signal is 2 * (200² + 800² + 600²), so their weight rises by 2 * 200 * 520 / 2,080,000. That
  // leaves 520,000 m² unexplained, and 1.86 * sqrt(520,000 / 8 / 2,080,000) is 0.33.
  round = square_round()
  var flags = round.flights.map(flight => flight.landing())
  flags[0].x += 520
  flags[1].x += 520
  readings = from_round(round, flags)
  expect readings.map(reading => reading.percent()) == [110, 100, 100, 100]
  expect readings.map(reading => reading.margin_percent()) == [33, 37, 45, 31]
}

test "the margin holds a shaky player's true weight about nine times in ten" {
  var rng = random.new(1), held = 0
  habit = Habit { puffs: 130, rolls: 100, scales: 70, wisps: 100 }
  for seed in 1..=250 {
    round = deal(:pilot, seed)
    flags = round.flights.map(flight => flag_for(habit, flight).plus(Vector {
      x: (400.0 * rng.normal()).to_int_clamped(),
      y: (400.0 * rng.normal()).to_int_clamped(),
    }))

    for i, reading in from_round(round, flags) {
      if (reading.weight - F64(habit.percents()[i]) / 100.0).abs() <= (reading.margin else 0.0) {
        held += 1
      }
    }
  }

  expect 870 <= held <= 930
}

test "one flag shares the blame between the layers that point along the miss" {
  // The puffs go 400 m east and the scales 200 m west, and the flag is 300 m too far east.
  flight = square_flight(-1, [4, 5, 2, 3])
  readings = from_one_flag(flight, Layer.all, middle.plus(Vector { x: 500, y: 200 }))
  expect readings.map(reading => reading.percent()) == [160, 100, 70, 100]
}

test "the weights from one flag lead back to that flag" (level: Level, seed: Seed, habit: Habit) {
  flight = deal(level, seed).flights[0]
  flag = flag_for(habit, flight)
  var east = F64(flight.launch.x), south = F64(flight.launch.y)
  for reading in from_one_flag(flight, level.layers(), flag) {
    east += reading.weight * F64(flight.drift(reading.layer).x)
    south += reading.weight * F64(flight.drift(reading.layer).y)
  }

  expect east.is_near(F64(flag.x), 1.0) and south.is_near(F64(flag.y), 1.0)
}

expect judge(111, 10) == :too_much and judge(111, 11) == :maybe_too_much
expect judge(89, 10) == :too_little and judge(89, 11) == :maybe_too_little
expect judge(300, none) == :maybe_too_much and judge(110, none) == :about_right
