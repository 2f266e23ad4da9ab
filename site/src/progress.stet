// The flags that have been launched in this browser. The flights themselves are dealt again from
// the seed.
import json { Json }
import ./challenge { Challenge }
import ./game { Flags, Game }

// `challenge` and `flags` are the latest round's. The others' flags are kept too, or else playing
// one round would give back the flags of another.
pub type Progress {
  pub readonly challenge: Challenge? = none,
  flags: Flags = [],
  earlier: Map<Challenge, Flags> = Map(),
}
  claim every method { keeps_flags(old self, self) }

pub Progress is Json

pub fn Progress.new() -> Progress { Progress {} }

// No flag that was saved, in any round, has been changed or lost.
spec fn keeps_flags(was: Progress, now: Progress) -> Bool {
  every round: Challenge { now.flags_for(round).starts_with(was.flags_for(round)) }
}

pub fn Progress.flags_for(self, challenge: Challenge) -> Flags {
  if @challenge == challenge { @flags } else { @earlier.get(challenge) else [] }
}

// Makes this the latest round, and saves its flags if they carry on from the saved ones. They
// don't if another tab has already launched one of those flights.
pub fn Progress.note(edit self, challenge: Challenge, flags: Flags) {
  claim @challenge == challenge
  claim if flags.starts_with(old @flags_for(challenge)) {
    @flags_for(challenge) == flags
  } else {
    @flags_for(challenge) == old @flags_for(challenge)
  }

  claim every other: Challenge {
    other == challenge or @flags_for(other) == old @flags_for(other)
  }

  if @challenge != challenge {
    if @challenge is some(latest) { @earlier[latest] = @flags }
    @flags = @earlier.swap_remove(challenge) else []
    @challenge = challenge
  }

  if flags.starts_with(@flags) { @flags = flags }
}

// The game for this challenge, from where it was left.
pub fn Progress.game_for(self, challenge: Challenge) -> Game {
  claim result.flags == @flags_for(challenge) and result.dealt_round() == challenge.round()

  Game.resume(challenge.round(), @flags_for(challenge))
}
