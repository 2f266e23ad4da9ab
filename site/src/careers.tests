// What a browser might have saved, made with the game's own code, for tests to open the page on.
import json
import ./challenge { Challenge }
import ./ground { Vector }
import ./logbook { Entry, Logbook, Removed }
import ./progress { Progress }
import ./samples { places, shaky_flags }
import ./score { Outcome }
import ./weights

// The text under each of the page's keys. One that's none is left as it is.
pub data Saves { flags: Text? = none, logbook: Text? = none, removed: Text? = none }

// A round in which these flags have been launched.
pub fn launched(challenge: Challenge, flags: [Vector]) -> Saves {
  var progress = Progress()
  progress.note(challenge, flags)
  Saves { flags: json.encode(progress) }
}

// A whole round whose flags were planted this far from each landing.
pub fn missed_by(challenge: Challenge, errors: [Vector]) -> Saves {
  flights = challenge.round().flights
  launched(challenge, List.filled_by(flights.size, i => flights[i].landing().plus(errors[i])))
}

// All the rounds that a player has flown.
pub data Career {
  progress: Progress = Progress(),
  logbook: Logbook = Logbook(),
  removed: Removed = Removed(),
}

pub fn Career.saves(self) -> Saves {
  Saves {
    flags: json.encode(@progress),
    logbook: json.encode(@logbook),
    removed: json.encode(@removed),
  }
}

pub fn Career.finish(edit self, challenge: Challenge, flags: [Vector]) {
  @progress.note(challenge, flags)
  @log(challenge, flags)
}

// The clock runs backward, since nothing but the table's order should go by it.
pub fn Career.log(edit self, challenge: Challenge, flags: [Vector]) {
  round = challenge.round()
  outcomes =
    List.filled_by(6, i => Outcome { number: i + 1, flight: round.flights[i], flag: flags[i] })
  start = Moment.checked_from_ms(1_800_000_000_000) else panic("it's in 2027")
  @logbook.add(Entry {
    challenge,
    finished: start - 1h * @logbook.entries.size,
    points: outcomes.sum(outcome => outcome.points()),
    percents: weights.from_round(round, flags).map(reading => reading.percent()),
  })
}

// A shaky Pilot who has finished skies 21 to `last`, and gave the puffs 75% in the first five.
pub fn shaky_career(last: Int) -> Career {
  var career = Career {}
  for seed in 21..=last {
    challenge = Challenge { level: :pilot, seed }
    career.finish(challenge, shaky_flags(challenge, puffs: if seed <= 25 { 0.75 } else { 1.0 }))
  }

  career
}

// The habits that those first five show, from the puffs up.
pub const shaky_habits: List<Text> = ["76% ± 19", "104% ± 15", "100% ± 19", "102% ± 13"]

// The edge leaves these flags one coordinate to spare in this round, so their figures are the
// widest.
pub const wild_challenge = Challenge { level: :ace, seed: 67 }

pub const wild_flags =
  places([(0, 6000), (8000, 1000), (0, 6000), (1000, 6000), (0, 4000), (7000, 3000)])
