// What picks out a round, so that a link can give a friend the same six flights.
import json { Json }
import ./dealer { Seed }
import ./round { Level, Round }

pub data Challenge { level: Level, seed: Seed }
pub Challenge is Json

pub fn Challenge.round(self) -> Round { dealer.deal(@level, @seed) }
pub fn Challenge.query(self) -> Text { "?level={@level.name}&sky={@seed}" }

// Reads the two parameters of `query`.
pub fn Challenge.parse(level: Str, sky: Str) -> Challenge? {
  Challenge { level: try Level.from_name(level), seed: try Seed.of(try sky.to_int()) }
}

expect Challenge.parse("ace", "42")?.query() == "?level=ace&sky=42"
expect Challenge.parse("ace", "0") is none and Challenge.parse("captain", "42") is none

test "a link names the round that it was made for" (challenge: Challenge) {
  [_, level, _, sky] = challenge.query().replace("&", "=").split('=').list() else panic("no query")
  expect Challenge.parse(level, sky) == challenge
}
