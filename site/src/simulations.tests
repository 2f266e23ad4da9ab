// Thousands of simulated players, who measure the rates that README.md gives for the weights.
import random
import ./dealer { deal }
import ./drawing { point, polar }
import ./ground { Vector }
import ./layers { Layer }
import ./round { Level, Round }
import ./samples { planted, square_round }
import ./verdicts { Reading }
import ./weights { Flown, Habit, Percent, fit_first, flag_for, from_round, from_rounds }

fn scatter(edit rng: random.Rng, meters: F64) -> Vector {
  Vector {
    x: (meters * rng.normal()).round().to_int_clamped(),
    y: (meters * rng.normal()).round().to_int_clamped(),
  }
}

test "a steady habit is read back from flags that can really be planted" {
  level = each(Level.all)
  var rng = random.new(2), stopped = 0, unsure = 0
  for seed in 1..=400 {
    round = deal(level, seed)
    [puffs, rolls, scales, wisps] = List.filled_by(4, _ => rng.between(0, 250)) else panic("four")
    habit = Habit { puffs, rolls, scales, wisps }
    flags = round.flights.map(flight => planted(flag_for(habit, flight)))
    if flags.any(weights.is_at_edge) { stopped += 1 }
    readings = from_round(round, flags)
    if readings.all(reading => reading.margin is none) {
      unsure += 1
    } else {
      expect readings.map(reading => reading.percent()) == habit.percents()[..level.height_count]
    }
  }

  expect stopped >= 200 and unsure <= 4
}

test "the margin holds a shaky player's true weight about 39 times in 40" {
  var rng = random.new(1), held = 0

  // The second habit carries a flag to the map's edge in most rounds.
  habit = each(
    Habit { puffs: 130, rolls: 100, scales: 70, wisps: 100 },
    Habit { puffs: 220, rolls: 100, scales: 30, wisps: 200 },
  )

  for seed in 1..=250 {
    round = deal(:pilot, seed)
    flags = round.flights.map(flight => flag_for(habit, flight).plus(Vector {
      x: (400.0 * rng.normal()).to_int_clamped(),
      y: (400.0 * rng.normal()).to_int_clamped(),
    }))

    for i, reading in from_round(round, flags.map(planted)) {
      if (reading.weight - F64(habit.percents()[i]) / 100.0).abs() <= (reading.margin else 0.0) {
        held += 1
      }
    }
  }

  expect 960 <= held <= 990
}

test "a margin holds 39 times in 40, however few coordinates count" {
  set_time_limit(2m)
  round = square_round()
  counted = each(5..=12)
  var rng = random.new(counted), missed = 0
  for _ in 0..10_000 {
    flags = round.flights.map(flight => flight.landing().plus(scatter(edit rng, 300.0)))
    readings = fit_first(counted, round, flags) else panic("one is to spare")
    missed += readings.count(reading => (reading.weight - 1.0).abs() > (reading.margin else 0.0))
  }

  // One in 40 would be 1,000 of these 40,000 readings.
  expect 850 <= missed <= 1150
}

test "a player with no habit is told flatly of one in at most one round in ten" {
  set_time_limit(5m)
  level = each(Level.all)
  rounds = List.filled_by(3000, i => deal(level, i + 1))
  var rng = random.new(3)
  for meters in [100.0, 300.0, 600.0, 1200.0] {
    var accused = 0
    for round in rounds {
      flags = round.flights.map(flight => planted(flight.landing().plus(scatter(edit rng, meters))))
      if from_round(round, flags).any(reading => reading.verdict() is :too_much | :too_little) {
        accused += 1
      }
    }

    expect accused <= rounds.size / 10
  }
}

// A few thousand players draw their rounds from a few hundred, which are slow to deal.
fn some_rounds(level: Level, drills: [Layer?]) -> List<Round> {
  List.filled_by(300, i => deal(level, i + 1, drills[i % drills.size]))
}

// Five different rounds, flown by a player who gives the puffs this percent.
fn fly_five_rounds(
  edit rng: random.Rng,
  rounds: [Round],
  puffs: Percent,
  meters: F64,
) -> List<Flown> {
  habit = Habit { puffs, rolls: 100, scales: 100, wisps: 100 }
  first = rng.below(rounds.size - 4)
  rounds[first..first + 5].map(round => Flown {
    round,
    flags: round.flights.map(
      flight => planted(flag_for(habit, flight).plus(scatter(edit rng, meters)))
    ),
  })
}

test "a player with no habit is told flatly of one in at most one in ten, over one to five rounds" {
  set_time_limit(5m)
  level = each(Level.all)
  var rng = random.new(4)

  // She plays only plain rounds, only one layer's drills, or a mix of them all.
  for drills in level.drills().map(drill => List.filled(1, drill)) + [level.drills()] {
    rounds = some_rounds(level, drills)
    for meters in [300.0, 600.0] {
      players = List.filled_by(3000, _ => fly_five_rounds(edit rng, rounds, 100, meters))
      for count in 1..=5 {
        accused = players.count(flown => {
          from_rounds(level, flown[..count])
            .any(reading => reading.verdict() is :too_much | :too_little)
        })

        expect accused <= 300
      }
    }
  }
}

test "seven in ten who give the puffs 75% are told so flatly, after five rounds" {
  set_time_limit(2m)
  level = each(Level.all)
  rounds = some_rounds(level, [none])
  var rng = random.new(5)
  players = List.filled_by(3000, _ => fly_five_rounds(edit rng, rounds, 75, 600.0))
  expect players.count(flown => from_rounds(level, flown)[0].verdict() == :too_little) >= 2100
}

// She weighs every layer truly on average, but misjudges each one's speed afresh by 20% and its
// heading by 5°, and her flag then slips 100 m on each axis.
fn misjudged(edit rng: random.Rng, round: Round) -> Flown {
  flags = round.flights.map(flight => {
    var aim = point(flight.launch.plus(scatter(edit rng, 100.0)))
    for layer in round.level.layers() {
      drift = point(flight.drift(layer))
      heading = drift.y.atan2(drift.x) + 5.0.to_radians() * rng.normal()
      aim += polar(drift.length() * (1.0 + 0.2 * rng.normal()), heading)
    }

    planted(drawing.meters(aim))
  })

  Flown { round, flags }
}

test "errors of speed mislead one round as often as README.md says, but not five rounds" {
  set_time_limit(5m)
  (level, percent) = each((Level.student, 11), (Level.pilot, 15), (Level.ace, 14))
  rounds = List.filled_by(3004, i => deal(level, i + 1))
  var rng = random.new(6), by_one = 0, by_five = 0
  for first in 0..3000 {
    flown = rounds[first..first + 5].map(round => misjudged(edit rng, round))
    by_one += flown.count(it => from_round(it.round, it.flags).any(Reading.is_flatly_off))
    if from_rounds(level, flown).any(Reading.is_flatly_off) { by_five += 1 }
  }

  expect (F64(by_one) / 150.0).is_near(F64(percent), 1.0)
  expect by_five <= 300
}
