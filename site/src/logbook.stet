// The rounds that have been finished in this browser, and those that she has removed.
import json { Json }
import ./challenge { Challenge }

// `percents` has the weight that was given to each of the level's layers, from the lowest up.
pub data Entry { challenge: Challenge, finished: Moment, points: Int, percents: List<Int> }
pub Entry is Json

pub type Logbook { pub readonly entries: List<Entry> = [] }
  claim every method { @entries.starts_with(old @entries) }

pub Logbook is Json

pub fn Logbook.new() -> Logbook { Logbook {} }

// The logbook as it would be if the removed rounds had never been finished.
pub fn Logbook.without(self, removed: Removed) -> Logbook {
  claim result.entries == @entries.filter(entry => not removed.has(entry.challenge))

  Logbook { entries: @entries.filter(entry => not removed.has(entry.challenge)) }
}

// Those of these rounds that have no entry, and haven't been removed.
pub fn Logbook.unfinished(self, challenges: [Challenge], removed: Removed) -> List<Challenge> {
  claim every challenge: Challenge {
    result.has(challenge)
      == (challenges.has(challenge)
        and not removed.has(challenge)
        and every entry in @entries { entry.challenge != challenge })
  }

  challenges.filter(
    challenge => not removed.has(challenge)
      and not @entries.any(entry => entry.challenge == challenge)
  )
}

// Only the first finish of a round counts, since after that the player has seen where they all
// land.
pub fn Logbook.add(edit self, entry: Entry) {
  claim if old @entries.any(it => it.challenge == entry.challenge) {
    @entries == old @entries
  } else {
    @entries == old @entries + [entry]
  }

  if not @entries.any(it => it.challenge == entry.challenge) { @entries.push(entry) }
}

// A removed round keeps its flags, so that it can't be replayed. So just deleting its entry would
// make it look unfinished, and have it logged again when it's next opened. It's named here instead.
// The field's name is part of what's saved.
pub type Removed { rounds: Set<Challenge> = Set() }
  claim every method {
    every challenge in old @rounds { @rounds.has(challenge) }
  }

pub Removed is Json

pub fn Removed.new() -> Removed { Removed {} }

pub fn Removed.has(self, challenge: Challenge) -> Bool { @rounds.has(challenge) }

pub fn Removed.add(edit self, challenge: Challenge) {
  claim every other: Challenge { @has(other) == (other == challenge or old @has(other)) }

  @rounds.add(challenge)
}
