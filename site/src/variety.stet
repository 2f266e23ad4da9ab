// Whether a set of flights varies enough to estimate each layer's weight separately.
//
// A player who gives each layer a weight plants her flag at the launch plus the weighted drifts.
// If two layers always pushed the same way, too much of one would look just like too much of the
// other. So the flights must keep every layer's drifts nearly independent of the others'.
import ./flight { Flight, minutes_in }
import ./layers { Layer }

// A layer's longest stay has to be at least this many minutes more than its shortest.
const least_spread = 4

// How much two layers push the same way, over all these flights.
pub spec fn exact_overlap(flights: [Flight], a: Layer, b: Layer) -> Int {
  flights.sum(
    flight => flight.drift(a).x * flight.drift(b).x + flight.drift(a).y * flight.drift(b).y
  )
}

pub fn overlap(flights: [Flight], a: Layer, b: Layer) -> Int {
  claim result == exact_overlap(flights, a, b)

  flights.sum(flight => flight.drift(a).dot(flight.drift(b)))
}

// How much a layer overlaps with the other three, whichever way.
pub fn tangle(flights: [Flight], layer: Layer) -> Int {
  overlap(flights, layer, :puffs).abs()
    + overlap(flights, layer, :rolls).abs()
    + overlap(flights, layer, :scales).abs()
    + overlap(flights, layer, :wisps).abs()
    - overlap(flights, layer, layer).abs()
}

// The layer's own signal is more than twice its overlap with all the others together.
pub fn stands_apart(flights: [Flight], layer: Layer) -> Bool {
  2 * tangle(flights, layer) < overlap(flights, layer, layer)
}

pub fn has_long_and_short_stays(flights: [Flight], layer: Layer) -> Bool {
  flights.any(long => flights.any(short => {
    minutes_in(long.legs, layer) - minutes_in(short.legs, layer) >= least_spread
  }))
}

pub fn is_varied(flights: [Flight], layer: Layer) -> Bool {
  stands_apart(flights, layer) and has_long_and_short_stays(flights, layer)
}
