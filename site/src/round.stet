// A round is six flights at one level, which together reveal the weight given to each layer.
import ./flight { Flight, Leg, minutes_in }
import ./layers { Layer }
import ./variety

pub const flight_count = 6

pub table Level | title: Str | height_count: Int | leg_count: Int | is_from_memory: Bool {
  student       | "Student"  | 3                 | 3              | false
  pilot         | "Pilot"    | 4                 | 5              | false
  ace           | "Ace"      | 4                 | 6              | true
}

// A sky of three heights has no wisps.
pub fn Level.has(self, layer: Layer) -> Bool { Int(layer) < @height_count }
pub fn Level.layers(self) -> List<Layer> { Layer.all.filter(layer => @has(layer)) }

// A round is either plain, or a drill of one of its level's own layers.
pub fn Level.can_drill(self, drill: Layer?) -> Bool { drill.map(layer => @has(layer)) else true }

pub fn Level.drills(self) -> List<Layer?> { [none] + @layers().map(layer => some(layer)) }

claim every level: Level {
  level.has(:puffs) and level.has(:rolls) and level.has(:scales)
}

// Every flight uses each of the level's layers and no other, and each of those is varied.
fn suits(flights: [Flight], level: Level, layer: Layer) -> Bool {
  if level.has(layer) {
    flights.all(flight => minutes_in(flight.legs, layer) > 0) and variety.is_varied(flights, layer)
  } else {
    flights.all(flight => minutes_in(flight.legs, layer) == 0)
  }
}

// The pilot spends more minutes in this layer than in any other.
pub fn dwells_in(legs: [Leg], layer: Layer) -> Bool {
  Layer.all.all(other => other == layer or minutes_in(legs, other) < minutes_in(legs, layer))
}

fn keeps_to(flights: [Flight], drill: Layer?) -> Bool {
  layer = drill else return true
  flights.all(flight => dwells_in(flight.legs, layer))
}

// `drill` is the layer that the round is aimed at, if there is one.
pub type Round {
  pub readonly level: Level,
  pub readonly drill: Layer?,
  pub readonly flights: List<Flight>,
}
  claim @flights.size == flight_count
  claim every layer: Layer { suits(@flights, @level, layer) }
  claim keeps_to(@flights, @drill)

// This is none unless the flights make a fair round.
pub fn Round.of(level: Level, flights: [Flight], drill: Layer? = none) -> Round? {
  spec is_varied = every layer: Layer { suits(flights, level, layer) }
  claim (result is not none)
    == (flights.size == flight_count and is_varied and keeps_to(flights, drill))
  claim if result is some(round) {
    round.level == level and round.drill == drill and round.flights == flights
  }

  if flights.size != flight_count or not keeps_to(flights, drill) { return none }
  if not Layer.all.all(layer => suits(flights, level, layer)) { return none }
  Round { level, drill, flights }
}

// This says in figures what `suits` is for, so that a slip there or in its helpers can't pass.
pub proof fn every_layer_is_flown_long_and_short(round: Round, layer: Layer) {
  spec is_in_sky = layer != :wisps or round.level != :student
  claim round.flights.size == 6 and round.level.has(layer) == is_in_sky
  claim every flight in round.flights { (minutes_in(flight.legs, layer) > 0) == is_in_sky }
  claim if is_in_sky {
    any long in round.flights {
      any short in round.flights {
        minutes_in(long.legs, layer) >= minutes_in(short.legs, layer) + 4
      }
    }
  }
}

// Likewise for `keeps_to`. A drill is never of a layer that its sky doesn't have.
pub proof fn a_drills_layer_has_the_most_minutes(round: Round, layer: Layer, other: Layer) {
  require round.drill == layer and other != layer
  claim every flight in round.flights {
    minutes_in(flight.legs, layer) > minutes_in(flight.legs, other)
  }

  claim round.level.has(layer)
}
