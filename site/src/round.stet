// A round is six flights at one level, which together reveal the weight given to each layer.
import ./flight { Flight, minutes_in }
import ./layers { Layer }
import ./variety

pub const flight_count = 6

pub table Level | title: Str | height_count: Int | leg_count: Int | is_from_memory: Bool {
  student       | "Student"  | 3                 | 3              | false
  pilot         | "Pilot"    | 4                 | 5              | false
  ace           | "Ace"      | 4                 | 6              | true
}

// A sky of three heights has no wisps.
pub fn Level.has(self, layer: Layer) -> Bool { Int(layer) < @height_count }
pub fn Level.layers(self) -> List<Layer> { Layer.all.filter(layer => @has(layer)) }

claim every level: Level {
  level.has(:puffs) and level.has(:rolls) and level.has(:scales)
}

// Every flight uses each of the level's layers and no other, and each of those is varied.
fn suits(flights: [Flight], level: Level, layer: Layer) -> Bool {
  if level.has(layer) {
    flights.all(flight => minutes_in(flight.legs, layer) > 0) and variety.is_varied(flights, layer)
  } else {
    flights.all(flight => minutes_in(flight.legs, layer) == 0)
  }
}

pub type Round { pub readonly level: Level, pub readonly flights: List<Flight> }
  claim @flights.size == flight_count
  claim every layer: Layer { suits(@flights, @level, layer) }

// This is none unless the flights make a fair round.
pub fn Round.of(level: Level, flights: [Flight]) -> Round? {
  claim (result is not none)
    == (flights.size == flight_count and every layer: Layer { suits(flights, level, layer) })
  claim if result is some(round) { round.level == level and round.flights == flights }

  if flights.size != flight_count { return none }
  if not Layer.all.all(layer => suits(flights, level, layer)) { return none }
  Round { level, flights }
}

// This says in figures what `suits` is for, so that a slip there or in its helpers can't pass.
pub proof fn every_layer_is_flown_long_and_short(round: Round, layer: Layer) {
  spec is_in_sky = layer != :wisps or round.level != :student
  claim round.flights.size == 6 and round.level.has(layer) == is_in_sky
  claim every flight in round.flights { (minutes_in(flight.legs, layer) > 0) == is_in_sky }
  claim if is_in_sky {
    any long in round.flights {
      any short in round.flights {
        minutes_in(long.legs, layer) >= minutes_in(short.legs, layer) + 4
      }
    }
  }
}
