// Her rounds so far: those that she has finished, the habits that they show, and the unfinished.
import ./challenge { Challenge }
import ./habits { Habits }
import ./logbook { Entry }
import ./round { Level }
import ./saves
import ./session

// The logbook, without the rounds that she has removed.
pub live kept = saves.logbook.without(saves.removed)

pub fn habits_at(level: Level) -> Habits? { Habits.at(level, @kept, saves.progress) }

pub fn flights_flown(challenge: Challenge) -> Int { saves.progress.flags_for(challenge).size }

// Those of these rounds that the logbook has a button for, when she isn't playing them.
pub fn offered(challenges: [Challenge]) -> List<Challenge> {
  @kept.unfinished(challenges.filter(challenge => flights_flown(challenge) > 0), saves.removed)
}

task log_round {
  run while session.readings is not none
  restart on session.challenge

  readings = session.readings else return
  entry = Entry {
    challenge: session.challenge,
    finished: Clock.now(),
    points: session.game.points(),
    percents: readings.map(reading => reading.percent()),
  }

  saves.log(entry)
}
