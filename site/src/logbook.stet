// The rounds that have been finished in this browser.
import json { Json }
import ./challenge { Challenge }

// `percents` has the weight that was given to each of the level's layers, from the lowest up.
pub data Entry { challenge: Challenge, finished: Moment, points: Int, percents: List<Int> }
pub Entry is Json

pub type Logbook { pub readonly entries: List<Entry> = [] }
  claim every method { @entries.starts_with(old @entries) }

pub Logbook is Json

pub fn Logbook.new() -> Logbook { Logbook {} }

// Only the first finish of a round counts, since after that the player has seen where they all
// land.
pub fn Logbook.add(edit self, entry: Entry) {
  claim if old @entries.any(it => it.challenge == entry.challenge) {
    @entries == old @entries
  } else {
    @entries == old @entries + [entry]
  }

  if not @entries.any(it => it.challenge == entry.challenge) { @entries.push(entry) }
}
