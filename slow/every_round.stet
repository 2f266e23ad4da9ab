// Deals every round that a link can name, and checks what the tests only try on some. It takes
// minutes: `stet build slow/every_round.stet && tmp/every_round`. A seed that the dealer can't
// finish would make it hang.
import parallel
import /site/src/dealer { deal, most_seeds }
import /site/src/ground { Vector }
import /site/src/round { Level, Round }
import /site/src/weights

// The furthest that a perfect player's reading can be from 100%, if each flag is up to 50 m off
// along each axis, as in weights.tests.
fn worst_blur(round: Round) -> F64 {
  landings = round.flights.map(flight => flight.landing())
  var blurs = List.filled(round.level.height_count, 0.0)
  for i in 0..landings.size {
    for slip in [Vector { x: 50 }, Vector { y: 50 }] {
      var flags = copy landings
      flags[i] = flags[i].plus(slip)
      for k, reading in weights.from_round(round, flags) {
        blurs[k] += (reading.weight - 1.0).abs()
      }
    }
  }

  100.0 * (blurs.max() else panic("a round has layers"))
}

fn main() -> u8 {
  var is_fair = true
  for level in Level.all {
    blurs = parallel.filled_by(most_seeds, i => worst_blur(deal(level, i + 1)))
    worst = blurs.max() else panic("there are seeds")
    sky = 1 + (blurs.find(worst) else panic("the worst is one of them"))
    Log.line("{level.name}: all dealt, and the worst blur is {worst.to_fixed(2)}, in sky {sky}")

    // Any more would round to a percent that isn't "about right".
    if worst >= 10.5 { is_fair = false }
  }

  if is_fair { 0 } else { 1 }
}
