// What's saved of the latest round. The flights themselves are dealt again from the seed.
import json { Json }
import ./challenge { Challenge }
import ./game { Flags, Game }

pub data Progress { challenge: Challenge? = none, flags: Flags = [] }
pub Progress is Json

// Another tab may be further on in the same round, and then its flights are kept.
pub fn Progress.note(edit self, challenge: Challenge, flags: Flags) {
  claim @challenge == challenge and @flags.size >= flags.size
  claim if old @challenge == challenge { @flags.size >= old @flags.size }
  claim @flags == flags or identical(self, old self)

  if @challenge == challenge and @flags.size >= flags.size { return }
  self = Progress { challenge, flags }
}

// The game for this challenge, from where it was left if it's the one that's saved.
pub fn Progress.game_for(self, challenge: Challenge) -> Game {
  if @challenge == challenge {
    Game.resume(challenge.round(), @flags)
  } else {
    Game(challenge.round())
  }
}
