// Works out from a player's flags how much weight she gave each layer, by least squares.
import math
import ./flight { Flight }
import ./ground { Vector, map_height, map_width }
import ./layers { Layer }
import ./round { Level, Round }
import ./verdicts { Reading }

// A click or a tap can't land right on the map's edge, so a flag this near to it counts as on it.
const edge_meters = 250

// How many standard errors make a margin that holds 39 times in 40, by Student's t. A round has at
// most four margins, so they hold all together at least nine times in ten. Twelve coordinates less
// three or four weights leave nine or eight degrees of freedom, and both get the value for eight,
// which is a little the wider. So do several rounds, however many they leave.
table t_for_39_in_40(freedom: Int) -> F64 {
  1    => 25.45
  2    => 6.21
  3    => 4.18
  4    => 3.50
  5    => 3.16
  6    => 2.97
  7    => 2.84
  else => 2.75
}

claim every freedom: Int { t_for_39_in_40(freedom) >= 2.75 }

// One flag is two numbers, which can't settle three or four weights. Of all the weights that lead
// to this flag, these are the nearest to the truth.
pub fn from_one_flag(flight: Flight, layers: [Layer], flag: Vector) -> List<Reading> {
  drifts = layers.map(layer => flight.drift(layer))
  miss = flag.minus(flight.landing())

  // The extra square meter keeps the determinant above zero, even if the winds are all in a line.
  xx = F64(drifts.sum(drift => drift.x * drift.x) + 1)
  yy = F64(drifts.sum(drift => drift.y * drift.y) + 1)
  xy = F64(drifts.sum(drift => drift.x * drift.y))
  determinant = xx * yy - xy * xy
  east = (yy * F64(miss.x) - xy * F64(miss.y)) / determinant
  south = (xx * F64(miss.y) - xy * F64(miss.x)) / determinant
  layers.map(layer => {
    drift = flight.drift(layer)
    Reading { layer, weight: 1.0 + F64(drift.x) * east + F64(drift.y) * south }
  })
}

// What a flag says along one axis: how far each layer drifted, and how far the player went.
data Clue { drifts: List<F64>, aim: F64, is_at_edge: Bool }

// The weights that best explain a round's flags, by least squares. A flag stops at the map's edge,
// however much further it was meant to go, so there it only counts along the edge. Otherwise one
// layer's weight would be blamed on another.
pub fn from_round(round: Round, flags: [Vector]) -> List<Reading> {
  require flags.size == round.flights.size

  best_fit(round.level.layers(), clues_from(round, flags))
}

// A round, with the flag that was launched for each of its flights.
pub data Flown { round: Round, flags: List<Vector> } where flags.size == round.flights.size

// The same for several rounds at one level, with all their flags fitted together.
pub fn from_rounds(level: Level, rounds: [Flown]) -> List<Reading> {
  require not rounds.is_empty() and rounds.all(flown => flown.round.level == level)

  best_fit(level.layers(), rounds.flat_map(flown => clues_from(flown.round, flown.flags)))
}

fn best_fit(layers: [Layer], clues: [Clue]) -> List<Reading> {
  if fit(layers, clues.filter(clue => not clue.is_at_edge)) is some(readings) { return readings }

  // Too few flags are clear of the edge, so these are only a hunch.
  readings = fit(layers, clues) else panic("a round's layers stand apart")
  readings.map(reading => Reading { ..reading, margin: none })
}

pub fn is_at_edge(flag: Vector) -> Bool {
  is_at_end(flag.x, map_width) or is_at_end(flag.y, map_height)
}

fn is_at_end(place: Int, length: Int) -> Bool {
  place.abs() <= edge_meters or (length - place).abs() <= edge_meters
}

// A flag that's within 400 m of its balloon always counts in full.
pub proof fn a_good_flag_is_never_at_the_edge(flight: Flight, flag: Vector) {
  require (flag.x - flight.landing().x).abs() <= 400 and (flag.y - flight.landing().y).abs() <= 400
  claim not is_at_edge(flag)
}

fn clues_from(round: Round, flags: [Vector]) -> List<Clue> {
  var clues = List<Clue>()
  for i, flight in round.flights {
    drifts = round.level.layers().map(layer => flight.drift(layer))
    (flag, aim) = (flags[i], flags[i].minus(flight.launch))
    clues.push(Clue {
      drifts: drifts.map(drift => F64(drift.x)),
      aim: F64(aim.x),
      is_at_edge: is_at_end(flag.x, map_width),
    })

    clues.push(Clue {
      drifts: drifts.map(drift => F64(drift.y)),
      aim: F64(aim.y),
      is_at_edge: is_at_end(flag.y, map_height),
    })
  }

  clues
}

// This is none unless the clues settle every weight, with some to spare for the margins.
fn fit(layers: [Layer], clues: [Clue]) -> List<Reading>? {
  spare = clues.size - layers.size
  if spare < 1 { return none }
  columns = List.filled_by(layers.size, i => clues.map(clue => clue.drifts[i]))
  inverse = try inverted(columns.map(a => columns.map(b => math.dot(a, b))))
  pulls = columns.map(column => math.dot(column, clues.map(clue => clue.aim)))
  weights = inverse.map(row => math.dot(row, pulls))
  slips = clues.map(clue => clue.aim - math.dot(clue.drifts, weights))
  variance = math.dot(slips, slips) / F64(spare)
  List.filled_by(layers.size, i => {
    margin = t_for_39_in_40(spare) * (variance * inverse[i][i]).sqrt()
    Reading { layer: layers[i], weight: weights[i], margin }
  })
}

// Inverts the layers' overlaps by Gauss-Jordan. This is none if some layer's drifts are all but a
// mix of the others'.
fn inverted(overlaps: [List<F64>]) -> List<List<F64>>? {
  var rows = List.filled_by(overlaps.size, i => overlaps[i])
  for k in 0..rows.size {
    pivot = rows[k][k]
    if pivot <= 1e-6 * overlaps[k][k] { return none }
    rows[k][k] = 1.0
    for edit cell in rows[k] { cell /= pivot }
    for i in 0..rows.size {
      if i == k { continue }
      factor = replace(edit rows[i][k], 0.0)
      for j in 0..rows.size { rows[i][j] -= factor * rows[k][j] }
    }
  }

  rows
}
