// The rounds that have been finished in this browser.
import json { Json }
import ./challenge { Challenge }

// `percents` has the weight that was given to each of the level's layers, from the lowest up.
pub data Entry { challenge: Challenge, finished: Moment, points: Int, percents: List<Int> }
pub Entry is Json

pub type Logbook { pub readonly entries: List<Entry> = [] }
  claim every method { @entries.starts_with(old @entries) }

pub Logbook is Json

pub fn Logbook.new() -> Logbook { Logbook {} }

// Those of these rounds that have no entry.
pub fn Logbook.unfinished(self, rounds: [Challenge]) -> List<Challenge> {
  claim every round: Challenge {
    result.has(round)
      == (rounds.has(round) and every entry in @entries { entry.challenge != round })
  }

  rounds.filter(round => not @entries.any(entry => entry.challenge == round))
}

// Only the first finish of a round counts, since after that the player has seen where they all
// land.
pub fn Logbook.add(edit self, entry: Entry) {
  claim if old @entries.any(it => it.challenge == entry.challenge) {
    @entries == old @entries
  } else {
    @entries == old @entries + [entry]
  }

  if not @entries.any(it => it.challenge == entry.challenge) { @entries.push(entry) }
}
