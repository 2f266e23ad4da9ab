// Reads from a player's flags how much weight she gave each layer. A weight of 1 is the truth, and
// 1.3 means that she added 30% too much of that layer's drift.
import math
import ./flight { Flight }
import ./ground { Vector }
import ./layers { Layer }
import ./round { Round }
import ./variety { overlap }

// A weight that's within this many percent of the truth is about right.
pub const tolerance = 10

// Student's t for a 90% interval. Twelve coordinates less three or four weights leave nine or eight
// degrees of freedom, and this is the value for eight, which is a little the wider.
const t_for_90_percent = 1.86

// Each sweep of `solve` at least halves its error, so this many use up an F64's precision.
const sweeps = 55

// The player's own weight is probably within `margin` of `weight`. A reading from one flag has no
// margin, since there's no telling how far off it is.
pub data Reading { key layer: Layer, weight: F64, margin: F64? = none }

pub table Verdict  | words: Str         | is_sure: Bool {
  too_little       | "too little"       | true
  maybe_too_little | "maybe too little" | false
  about_right      | "about right"      | false
  maybe_too_much   | "maybe too much"   | false
  too_much         | "too much"         | true
}

pub fn Reading.percent(self) -> Int { to_percent(@weight) }
pub fn Reading.margin_percent(self) -> Int? { @margin.map(to_percent) }
pub fn Reading.verdict(self) -> Verdict { judge(@percent(), @margin_percent()) }

fn to_percent(weight: F64) -> Int { (weight * 100.0).round().to_int_clamped(-99_999, 99_999) }

// This goes by the rounded figures that are shown, so that the words never disagree with them.
fn judge(percent: Int, margin: Int?) -> Verdict {
  claim (result == :about_right) == (90 <= percent <= 110)
  claim if result is :too_much | :maybe_too_much { percent > 100 }
  claim if result is :too_little | :maybe_too_little { percent < 100 }

  // Nobody is told flatly that she has a bias which her scatter could explain.
  claim if result is :too_much | :too_little {
    margin is some(most) and not (percent - most <= 100 <= percent + most)
  }

  error = percent - 100
  if error.abs() <= tolerance { return :about_right }
  if margin is some(most) and error.abs() > most {
    if error > 0 { :too_much } else { :too_little }
  } else {
    if error > 0 { :maybe_too_much } else { :maybe_too_little }
  }
}

// The reading that's most worth a remark: the furthest from the truth, but a sure one if there is
// one. It's none if they're all about right.
pub fn clearest_habit(readings: [Reading]) -> Reading? {
  habits = readings.filter(reading => reading.verdict() != :about_right)
  habits.max_by(reading => (reading.verdict().is_sure, (reading.percent() - 100).abs()))
}

// One flag is two numbers, which can't settle three or four weights. Of all the weights that lead
// to this flag, these are the nearest to the truth.
pub fn from_one_flag(flight: Flight, layers: [Layer], flag: Vector) -> List<Reading> {
  drifts = layers.map(layer => flight.drift(layer))
  miss = flag.minus(flight.landing())

  // The extra square meter keeps the determinant above zero, even if the winds are all in a line.
  xx = F64(drifts.sum(drift => drift.x * drift.x) + 1)
  yy = F64(drifts.sum(drift => drift.y * drift.y) + 1)
  xy = F64(drifts.sum(drift => drift.x * drift.y))
  determinant = xx * yy - xy * xy
  east = (yy * F64(miss.x) - xy * F64(miss.y)) / determinant
  south = (xx * F64(miss.y) - xy * F64(miss.x)) / determinant
  layers.map(layer => {
    drift = flight.drift(layer)
    Reading { layer, weight: 1.0 + F64(drift.x) * east + F64(drift.y) * south }
  })
}

// The weights that best explain all of a round's flags, by least squares.
pub fn from_round(round: Round, flags: [Vector]) -> List<Reading> {
  require flags.size == round.flights.size

  layers = round.level.layers()
  overlaps = layers.map(a => layers.map(b => F64(overlap(round.flights, a, b))))
  weights = solve(overlaps, layers.map(layer => F64(pull(round.flights, flags, layer))))
  freedom = F64(2 * flags.size - layers.size)
  variance = unexplained(round, flags, weights) / freedom
  List.filled_by(layers.size, i => {
    inverse = solve(overlaps, layers.map(layer => if layer == layers[i] { 1.0 } else { 0.0 }))
    margin = t_for_90_percent * (variance * inverse[i]).sqrt()
    Reading { layer: layers[i], weight: weights[i], margin }
  })
}

// How strongly the flags follow one layer's drifts.
fn pull(flights: [Flight], flags: [Vector], layer: Layer) -> Int {
  var total = 0
  for i, flight in flights {
    total += flight.drift(layer).dot(flags[i].minus(flight.launch))
  }

  total
}

// The sum of the squared distances from each flag to where these weights would have put it.
fn unexplained(round: Round, flags: [Vector], weights: [F64]) -> F64 {
  var total = 0.0
  for i, flight in round.flights {
    aim = flags[i].minus(flight.launch)
    var east = F64(aim.x), south = F64(aim.y)
    for column, layer in round.level.layers() {
      east -= weights[column] * F64(flight.drift(layer).x)
      south -= weights[column] * F64(flight.drift(layer).y)
    }

    total += east * east + south * south
  }

  total
}

// Solves `matrix * x == targets` by Gauss-Seidel, which converges because each of a Round's layers
// stands apart.
fn solve(matrix: [List<F64>], targets: [F64]) -> List<F64> {
  var x = List.filled(targets.size, 0.0)
  for _ in 0..sweeps {
    for i, row in matrix { x[i] += (targets[i] - math.dot(row, x)) / row[i] }
  }

  x
}
