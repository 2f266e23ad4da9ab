// The flags that have been launched in this browser, and the plans that an Ace has seen. The
// flights themselves are dealt again from the seed.
import json { Json }
import ./challenge { Challenge }
import ./game { Flags, Game }
import ./logbook { Entry }
import ./round { flight_count }
import ./weights { Flown }

// `challenge` and `flags` are the latest round's. The others' flags are kept too, or else playing
// one round would give back the flags of another.
pub type Progress {
  pub readonly challenge: Challenge? = none,
  flags: Flags = [],
  earlier: Map<Challenge, Flags> = Map(),
  plans_seen: Map<Challenge, Int> = Map(),
}
  claim every method { keeps_flags(old self, self) }
  claim every method {
    every challenge: Challenge { @plans_seen_for(challenge) >= old @plans_seen_for(challenge) }
  }

pub Progress is Json

pub fn Progress.new() -> Progress { Progress {} }

// No flag that was saved, in any round, has been changed or lost.
spec fn keeps_flags(was: Progress, now: Progress) -> Bool {
  every challenge: Challenge {
    now.flags_for(challenge).starts_with(was.flags_for(challenge))
  }
}

pub fn Progress.flags_for(self, challenge: Challenge) -> Flags {
  if @challenge == challenge { @flags } else { @earlier.get(challenge) else [] }
}

// The rounds that have a flag.
pub fn Progress.begun(self) -> List<Challenge> {
  claim every challenge: Challenge { result.has(challenge) == (@flags_for(challenge).size > 0) }

  var challenges = @earlier.keys().filter(other => other != @challenge)
  if @challenge is some(latest) { challenges.push(latest) }
  challenges.filter(challenge => @flags_for(challenge).size > 0)
}

// Makes this the latest round, and saves the flags of the flights that don't have one yet.
pub fn Progress.note(edit self, challenge: Challenge, flags: Flags) {
  claim @challenge == challenge

  // A flag is only turned away if its flight already has one.
  claim @flags_for(challenge).size == max(old @flags_for(challenge).size, flags.size)
  claim every i in (old @flags_for(challenge)).size..flags.size {
    @flags_for(challenge)[i] == flags[i]
  }

  claim every other: Challenge {
    other == challenge or @flags_for(other) == old @flags_for(other)
  }

  if @challenge != challenge {
    if @challenge is some(latest) { @earlier[latest] = @flags }
    @flags = @earlier.swap_remove(challenge) else []
    @challenge = challenge
  }

  if flags.size > @flags.size { @flags = @flags + flags[@flags.size..] }
}

pub fn Progress.plans_seen_for(self, challenge: Challenge) -> Int {
  @plans_seen.get(challenge) else 0
}

// Notes that the plan of this flight has been seen, counting from 1.
pub fn Progress.note_plan(edit self, challenge: Challenge, number: Int) {
  claim @plans_seen_for(challenge) == max(old @plans_seen_for(challenge), number)

  @plans_seen[challenge] = max(@plans_seen_for(challenge), number)
}

// The game for this challenge, from where it was left.
pub fn Progress.game_for(self, challenge: Challenge) -> Game {
  claim result.flags == @flags_for(challenge) and result.dealt_round() == challenge.round()

  // Picking up a round never goes back from a plan to its clouds.
  claim (result.stage == :watching) == (@plans_seen_for(challenge) <= result.flags.size < 6)

  var game = Game.resume(challenge.round(), @flags_for(challenge))
  game.recall(@plans_seen_for(challenge))
  game
}

// The round and the flags that this entry was logged for, or none if those flags have been lost.
// Its round can then be flown again by someone who has seen the landings, so any flags that are
// saved for it have to score what was logged.
pub fn Progress.flown_for(self, entry: Entry) -> Flown? {
  claim (result is not none)
    == (@flags_for(entry.challenge).size == 6
      and @game_for(entry.challenge).points() == entry.points)
  claim if result is some(flown) {
    flown.round == entry.challenge.round() and flown.flags == @flags_for(entry.challenge)
  }

  // This saves dealing the round.
  if @flags_for(entry.challenge).size < flight_count { return none }
  game = @game_for(entry.challenge)
  if game.points() != entry.points { return none }
  Flown { round: try game.flown_round(), flags: game.flags }
}
