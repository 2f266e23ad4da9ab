// A player's habits at one level: the weights that her latest rounds there show, all together.
import ./challenge { Challenge }
import ./logbook { Entry, Logbook, Removed }
import ./progress { Progress }
import ./round { Level }
import ./verdicts { Reading }
import ./weights { Flown }

const most_rounds = 5

// `earlier` is from the five rounds before those of `readings`, once there are that many.
pub data Habits {
  round_count: Int,
  readings: List<Reading>,
  earlier: List<Reading>?,
  has_flag_at_edge: Bool,
}

fn counted(level: Level, entry: Entry, progress: Progress) -> Flown? {
  claim result == if entry.challenge.level == level { progress.flown_for(entry) } else { none }

  if entry.challenge.level != level { return none }
  progress.flown_for(entry)
}

// Every round that counts, latest first. The logbook is in the order of finishing, whatever the
// clock said.
spec fn all_that_count(level: Level, logbook: Logbook, progress: Progress) -> [Flown] {
  logbook.entries.reversed().filter_map(entry => counted(level, entry, progress))
}

// This stops at ten, since each has to be dealt again.
fn latest_that_count(level: Level, logbook: Logbook, progress: Progress) -> List<Flown> {
  spec all = all_that_count(level, logbook, progress)
  claim result == all[..min(all.size, 10)]
  claim every flown in result { flown.round.level == level }

  var rounds = List<Flown>()
  for entry in logbook.entries.reversed() {
    if rounds.size == 2 * most_rounds { break }
    if counted(level, entry, progress) is some(flown) { rounds.push(flown) }
  }

  rounds
}

// This is none until a round counts.
pub fn Habits.at(level: Level, logbook: Logbook, progress: Progress) -> Habits? {
  spec all = all_that_count(level, logbook, progress)
  claim (result is none) == all.is_empty()
  claim if result is some(habits) {
    habits.round_count == min(all.size, 5)
      and identical(habits.readings, weights.from_rounds(level, all[..habits.round_count]))
      and identical(
        habits.earlier,
        if all.size >= 10 { some(weights.from_rounds(level, all[5..10])) } else { none },
      )
  }

  Habits.from_rounds(level, latest_that_count(level, logbook, progress))
}

fn Habits.from_rounds(level: Level, rounds: [Flown]) -> Habits? {
  if rounds.is_empty() { return none }
  latest = rounds[..min(rounds.size, most_rounds)]
  before = rounds[latest.size..]
  Habits {
    round_count: latest.size,
    readings: weights.from_rounds(level, latest),
    earlier: if before.size == most_rounds {
      some(weights.from_rounds(level, before))
    } else {
      none
    },
    has_flag_at_edge: latest.any(flown => flown.flags.any(weights.is_at_edge)),
  }
}

// No flag moves her habits unless its round is logged, and is at their level.
pub proof fn other_flags_never_move_them(
  level: Level,
  logbook: Logbook,
  was: Progress,
  now: Progress,
) {
  require every entry in logbook.entries {
    entry.challenge.level != level
      or now.flags_for(entry.challenge) == was.flags_for(entry.challenge)
  }

  claim if Habits.at(level, logbook, was) returns before {
    if Habits.at(level, logbook, now) returns after { identical(after, before) }
  }

  prove every entry in logbook.entries { counted(level, entry, now) == counted(level, entry, was) }

  prove all_that_count(level, logbook, now) == all_that_count(level, logbook, was)
}

// Nor does logging a round at another level, or one that's short of a flag.
pub proof fn other_entries_never_move_them(
  level: Level,
  was: Logbook,
  now: Logbook,
  entry: Entry,
  progress: Progress,
) {
  require now.entries == was.entries + [entry]
  require entry.challenge.level != level or progress.flags_for(entry.challenge).size < 6
  claim if Habits.at(level, was, progress) returns before {
    if Habits.at(level, now, progress) returns after { identical(after, before) }
  }
}

// A removed round never counts: her habits are the same whether or not she finished it, wherever
// its entry stands and however it was flown.
pub proof fn a_removed_round_never_counts(
  level: Level,
  finished: Logbook,
  never_finished: Logbook,
  at: Int,
  removed: Removed,
  progress: Progress,
) {
  require 0 <= at < finished.entries.size and removed.has(finished.entries[at].challenge)
  require never_finished.entries == finished.entries[..at] + finished.entries[at + 1..]
  claim if Habits.at(level, finished.without(removed), progress) returns habits {
    if Habits.at(level, never_finished.without(removed), progress) returns others {
      identical(habits, others)
    }
  }
}

// Removing a round moves no other level's habits.
pub proof fn removing_leaves_other_levels(
  level: Level,
  logbook: Logbook,
  was: Removed,
  now: Removed,
  progress: Progress,
) {
  require every challenge: Challenge {
    challenge.level != level or now.has(challenge) == was.has(challenge)
  }

  claim if Habits.at(level, logbook.without(was), progress) returns before {
    if Habits.at(level, logbook.without(now), progress) returns after { identical(after, before) }
  }

  proof the_same_rounds_count(level, logbook.entries, was, now, progress)
}

proof fn the_same_rounds_count(
  level: Level,
  entries: [Entry],
  was: Removed,
  now: Removed,
  progress: Progress,
) {
  require every challenge: Challenge {
    challenge.level != level or now.has(challenge) == was.has(challenge)
  }

  claim entries
      .filter(entry => not now.has(entry.challenge))
      .reversed()
      .filter_map(entry => counted(level, entry, progress))
    == entries
      .filter(entry => not was.has(entry.challenge))
      .reversed()
      .filter_map(entry => counted(level, entry, progress))

  if entries.size > 0 {
    the_same_rounds_count(level, entries[..entries.size - 1], was, now, progress)
  }
}
