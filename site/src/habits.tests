import ./careers { Career }
import ./challenge
import ./ground { Vector }
import ./layers { Layer }
import ./samples { aim_of, shaky_flags }

fn figures(readings: [Reading]) -> List<(Int, Int?)> {
  readings.map(reading => (reading.percent(), reading.margin_percent()))
}

fn Career.habits(self, level: Level) -> Habits? {
  Habits.at(level, @logbook.without(@removed), @progress)
}

test "five rounds flatly show a habit that each alone only hints at" {
  var career = Career {}
  for seed in 21..=25 {
    challenge = Challenge { level: :pilot, seed }
    flags = shaky_flags(challenge, puffs: 0.75)
    expect weights.from_round(challenge.round(), flags)[0].verdict() == :maybe_too_little
    career.finish(challenge, flags)
    expect career.habits(:pilot)?.round_count == seed - 20
  }

  habits = career.habits(:pilot) else panic("five rounds count")
  expect figures(habits.readings) == [(76, 19), (104, 15), (100, 19), (102, 13)]
  expect career.habits(:student) is none and career.habits(:ace) is none
}

test "a round flown again after its flags were lost doesn't count, and an older one does" {
  var career = Career {}
  challenges = List.filled_by(6, i => Challenge { level: :student, seed: i + 1 })
  for challenge in challenges[..5] {
    career.finish(challenge, shaky_flags(challenge, puffs: 0.75))
  }

  before = career.habits(:student)
  progress = career.progress
  career.finish(challenges[5], shaky_flags(challenges[5]))
  expect career.habits(:student) != before
  career.progress = progress
  landings = challenges[5].round().flights.map(flight => flight.landing())
  for count in 0..=6 {
    career.progress.note(challenges[5], landings[..count])
    expect career.habits(:student) == before
  }
}

test "flags at the map's edge are treated over many rounds as they are in one" {
  var career = Career {}
  for seed in 1..=2 {
    career.finish(Challenge { level: :pilot, seed }, List.filled(6, Vector {}))
  }

  hunch = career.habits(:pilot) else panic("two rounds count")
  expect hunch.has_flag_at_edge and hunch.readings.all(reading => reading.margin is none)
  steady = Challenge { level: :pilot, seed: 3 }
  career.finish(steady, steady.round().flights.map(flight => aim_of(flight, puffs: 0.8)))
  expect figures(career.habits(:pilot)?.readings else []) == [(80, 0), (100, 0), (100, 0), (100, 0)]
}

type Fate = finished | left | in_the_air | lost | removed

// A round is a Student's, unless it has wisps to drill.
test "habits match a plain model, whatever became of each round" (
  rounds: [(Fate, Layer?, Bool); 24],
) {
  set_time_limit(2m)
  var career = Career {}, kept = List<Flown>()
  for i, (fate, drill, is_surely_finished) in rounds {
    challenge = Challenge {
      level: if drill == :wisps { :ace } else { :student },
      seed: i + 1,
      drill,
    }

    flags = shaky_flags(challenge, puffs: F64(i) / 16.0)
    match if is_surely_finished { Fate.finished } else { fate } {
      :finished => {
        career.finish(challenge, flags)
        if drill != :wisps { kept.insert(0, Flown { round: challenge.round(), flags }) }
      }
      :left => career.progress.note(challenge, flags[..5])
      :in_the_air => career.progress.note(challenge, flags)
      :lost => career.log(challenge, flags)
      :removed => {
        career.finish(challenge, flags)
        career.removed.add(challenge)
      }
    }
  }

  habits = career.habits(:student) else {
    expect kept.is_empty()
    return
  }

  latest = kept[..min(kept.size, 5)]
  expect habits.round_count == latest.size
  expect habits.readings == weights.from_rounds(:student, latest)
  expect (habits.earlier is none) == (kept.size < 10)
  if habits.earlier is some(earlier) {
    expect earlier == weights.from_rounds(:student, kept[5..10])
  }
}
