// Deals every round that a link can name, and checks what the tests only try on some. It takes
// two hours: `stet build slow/every_round.stet && tmp/every_round`. A seed that the dealer can't
// finish would make it hang.
import math
import parallel
import /site/src/dealer { deal, most_seeds }
import /site/src/ground { Vector }
import /site/src/layers { Layer }
import /site/src/round { Level, Round }
import /site/src/weights

// The furthest that a perfect player's reading can be from 100%, and the widest that its margin can
// be, if each flag is up to 50 m off along each axis, as in weights.tests.
fn worst_blur_and_margin(round: Round) -> (F64, F64) {
  landings = round.flights.map(flight => flight.landing())
  var pulls = List.filled(round.level.height_count, List<F64>())
  for i in 0..landings.size {
    for slip in [Vector { x: 50 }, Vector { y: 50 }] {
      var flags = copy landings
      flags[i] = flags[i].plus(slip)
      for k, reading in weights.from_round(round, flags) {
        pulls[k].push(100.0 * (reading.weight - 1.0).abs())
      }
    }
  }

  blur = pulls.map(layer => math.sum(layer)).max() else panic("a round has layers")
  most = pulls.map(layer => math.dot(layer, layer)).max() else panic("a round has layers")
  (blur, 2.75 * (most * 12.0 / 8.0).sqrt())
}

fn is_fair(level: Level, drill: Layer?) -> Bool {
  name = "{level.name}, {drill?.name else "plain"}"
  found = parallel.filled_by(most_seeds, i => worst_blur_and_margin(deal(level, i + 1, drill)))
  blurs = found.map(it => it.0)
  worst = blurs.max() else panic("there are seeds")
  sky = 1 + (blurs.find(worst) else panic("the worst is one of them"))
  Log.line("{name}: all dealt, and the worst blur is {worst.to_fixed(2)}, in sky {sky}")
  widest = found.map(it => it.1).max() else panic("there are seeds")
  Log.line("{name}: the widest margin is {widest.to_fixed(2)}")

  // Any more would round to figures that aren't "about right".
  worst < 10.5 and widest < 20.5
}

fn main() -> u8 {
  unfair = Level.all.sum(level => level.drills().count(drill => not is_fair(level, drill)))
  if unfair == 0 { 0 } else { 1 }
}
