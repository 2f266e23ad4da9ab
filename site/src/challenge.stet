// What picks out a round, so that a link can give a friend the same six flights.
import json { Json }
import ./dealer { Seed }
import ./layers { Layer }
import ./round { Level, Round }

pub data Challenge { level: Level, seed: Seed, drill: Layer? = none } where level.can_drill(drill)
pub Challenge is Json

pub fn Challenge.round(self) -> Round { dealer.deal(@level, @seed, @drill) }

// Such as "Pilot", or "Pilot drill of the puffs".
pub fn Challenge.title(self) -> Text {
  layer = @drill else return @level.title
  "{@level.title} drill of the {layer.name}"
}

pub fn Challenge.query(self) -> Text {
  plain = "?level={@level.name}&sky={@seed}"
  layer = @drill else return plain
  "{plain}&drill={layer.name}"
}

// Reads the parameters of `query`.
pub fn Challenge.parse(level: Str, sky: Str, drill: Str? = none) -> Challenge? {
  plain = Challenge { level: try Level.from_name(level), seed: try Seed.of(try sky.to_int()) }
  name = drill else return plain
  layer = try Layer.from_name(name)
  if not plain.level.has(layer) { return none }
  Challenge { ..plain, drill: layer }
}

expect Challenge.parse("ace", "42")?.query() == "?level=ace&sky=42"
expect Challenge.parse("ace", "42", "wisps")?.query() == "?level=ace&sky=42&drill=wisps"
expect Challenge.parse("ace", "0") is none and Challenge.parse("captain", "42") is none

test "a link names the round that it was made for" (challenge: Challenge) {
  parts = challenge.query().replace("&", "=").split('=').list()
  expect Challenge.parse(parts[1], parts[3], parts.get(5)) == challenge
}
