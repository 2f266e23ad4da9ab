// The proof that a round tells any two players apart, if they weigh any of its layers differently,
// and by how much. Nothing here runs.
import ./flight { Flight, minutes_in }
import ./layers { Layer }
import ./round { Round }
import ./variety

// A number for each layer, such as the weights that a player gives them, in as fine a unit as you
// like.
pub spec data PerLayer { puffs: Int, rolls: Int, scales: Int, wisps: Int }

spec fn PerLayer.of(self, layer: Layer) -> Int {
  match layer {
    :puffs => @puffs
    :rolls => @rolls
    :scales => @scales
    :wisps => @wisps
  }
}

spec fn PerLayer.dot(self, other: PerLayer) -> Int {
  opaque
  @puffs * other.puffs + @rolls * other.rolls + @scales * other.scales + @wisps * other.wisps
}

// A player plants her flag `weights.dot(east(flight))` east of the launch, and likewise south.
spec fn east(flight: Flight) -> PerLayer {
  PerLayer {
    puffs: flight.drift(:puffs).x,
    rolls: flight.drift(:rolls).x,
    scales: flight.drift(:scales).x,
    wisps: flight.drift(:wisps).x,
  }
}

spec fn south(flight: Flight) -> PerLayer {
  PerLayer {
    puffs: flight.drift(:puffs).y,
    rolls: flight.drift(:rolls).y,
    scales: flight.drift(:scales).y,
    wisps: flight.drift(:wisps).y,
  }
}

spec fn squared(n: Int) -> Int {
  opaque

  claim result >= 0 and (result == 0) == (n == 0)

  n * n
}

// The squares of the distances between two players' flags, added up.
spec fn flags_apart(flights: [Flight], her: PerLayer, his: PerLayer) -> Int {
  flights.sum(flight => {
    squared(her.dot(east(flight)) - his.dot(east(flight)))
      + squared(her.dot(south(flight)) - his.dot(south(flight)))
  })
}

// The left side is what `flags_apart` would be if the players differed in just that layer. However
// else they differ, it can't hide more than half of that. So flags that are near each other, as
// real ones are to the exact ones, have weights that are near each other too.
pub proof fn near_flags_mean_near_weights(
  round: Round,
  her: PerLayer,
  his: PerLayer,
  layer: Layer,
) {
  require round.level.has(layer)
  claim squared(her.of(layer) - his.of(layer)) * variety.exact_overlap(round.flights, layer, layer)
    <= 2 * flags_apart(round.flights, her, his)

  gap = PerLayer {
    puffs: her.puffs - his.puffs,
    rolls: her.rolls - his.rolls,
    scales: her.scales - his.scales,
    wisps: her.wisps - his.wisps,
  }

  overlaps_give_distance(round.flights, her, his, gap)
  rounds_stand_apart(round)
  signals_outweigh_the_rest(overlaps(round.flights), gap)
}

// Two players whose flags agree on all six flights gave every layer of the round the same weight.
pub proof fn same_flags_mean_same_weights(round: Round, her: PerLayer, his: PerLayer) {
  require every flight in round.flights {
    her.dot(east(flight)) == his.dot(east(flight))
      and her.dot(south(flight)) == his.dot(south(flight))
  }

  claim every layer: Layer {
    if round.level.has(layer) { her.of(layer) == his.of(layer) }
  }

  prove flags_apart(round.flights, her, his) == 0
  prove every layer: Layer {
    if round.level.has(layer) { her.of(layer) == his.of(layer) }
  } by {
    if round.level.has(layer) { near_flags_mean_near_weights(round, her, his, layer) }
  }
}

// Each layer's overlap with itself, which is its signal, and with each other layer. The letters
// are the layers' first.
spec data Overlaps { signals: PerLayer, pr: Int, ps: Int, pw: Int, rs: Int, rw: Int, sw: Int }

spec fn overlaps(flights: [Flight]) -> Overlaps {
  Overlaps {
    signals: PerLayer {
      puffs: variety.exact_overlap(flights, :puffs, :puffs),
      rolls: variety.exact_overlap(flights, :rolls, :rolls),
      scales: variety.exact_overlap(flights, :scales, :scales),
      wisps: variety.exact_overlap(flights, :wisps, :wisps),
    },
    pr: variety.exact_overlap(flights, :puffs, :rolls),
    ps: variety.exact_overlap(flights, :puffs, :scales),
    pw: variety.exact_overlap(flights, :puffs, :wisps),
    rs: variety.exact_overlap(flights, :rolls, :scales),
    rw: variety.exact_overlap(flights, :rolls, :wisps),
    sw: variety.exact_overlap(flights, :scales, :wisps),
  }
}

// How far a gap in the weights moves the flags, as `flags_apart` measures it.
spec fn Overlaps.moved_by(self, gap: PerLayer) -> Int {
  opaque
  (p, r, s, w) = (gap.puffs, gap.rolls, gap.scales, gap.wisps)
  p * p * @signals.puffs
    + r * r * @signals.rolls
    + s * s * @signals.scales
    + w * w * @signals.wisps
    + 2 * (p * r * @pr + p * s * @ps + p * w * @pw + r * s * @rs + r * w * @rw + s * w * @sw)
}

// Takes in one more flight's drifts along one axis.
spec fn Overlaps.plus(self, drifts: PerLayer) -> Overlaps {
  (p, r, s, w) = (drifts.puffs, drifts.rolls, drifts.scales, drifts.wisps)
  Overlaps {
    signals: PerLayer {
      puffs: @signals.puffs + p * p,
      rolls: @signals.rolls + r * r,
      scales: @signals.scales + s * s,
      wisps: @signals.wisps + w * w,
    },
    pr: @pr + p * r,
    ps: @ps + p * s,
    pw: @pw + p * w,
    rs: @rs + r * s,
    rw: @rw + r * w,
    sw: @sw + s * w,
  }
}

spec fn is_gap(gap: PerLayer, her: PerLayer, his: PerLayer) -> Bool {
  gap.puffs == her.puffs - his.puffs
    and gap.rolls == her.rolls - his.rolls
    and gap.scales == her.scales - his.scales
    and gap.wisps == her.wisps - his.wisps
}

proof fn overlaps_give_distance(flights: [Flight], her: PerLayer, his: PerLayer, gap: PerLayer) {
  require is_gap(gap, her, his)
  claim overlaps(flights).moved_by(gap) == flags_apart(flights, her, his)

  if flights.size > 0 {
    (first, rest) = (flights[0], flights[1..])
    overlaps_give_distance(rest, her, his, gap)
    one_axis_adds_its_square(overlaps(rest), east(first), her, his, gap)
    one_axis_adds_its_square(overlaps(rest).plus(east(first)), south(first), her, his, gap)
    prove overlaps(flights) == overlaps(rest).plus(east(first)).plus(south(first))
  }
}

proof fn one_axis_adds_its_square(
  before: Overlaps,
  drifts: PerLayer,
  her: PerLayer,
  his: PerLayer,
  gap: PerLayer,
) {
  require is_gap(gap, her, his)
  claim before.plus(drifts).moved_by(gap)
    == before.moved_by(gap) + squared(her.dot(drifts) - his.dot(drifts))
}

// Each signal is at least twice its layer's overlap with the others.
spec fn Overlaps.stand_apart(self) -> Bool {
  2 * (@pr.abs() + @ps.abs() + @pw.abs()) <= @signals.puffs
    and 2 * (@pr.abs() + @rs.abs() + @rw.abs()) <= @signals.rolls
    and 2 * (@ps.abs() + @rs.abs() + @sw.abs()) <= @signals.scales
    and 2 * (@pw.abs() + @rw.abs() + @sw.abs()) <= @signals.wisps
}

proof fn rounds_stand_apart(round: Round) {
  claim overlaps(round.flights).stand_apart()

  if not round.level.has(:wisps) { unflown_wisps_overlap_nothing(round.flights) }
  overlap_is_mutual(round.flights, :puffs, :rolls)
  overlap_is_mutual(round.flights, :puffs, :scales)
  overlap_is_mutual(round.flights, :puffs, :wisps)
  overlap_is_mutual(round.flights, :rolls, :scales)
  overlap_is_mutual(round.flights, :rolls, :wisps)
  overlap_is_mutual(round.flights, :scales, :wisps)
}

proof fn unflown_wisps_overlap_nothing(flights: [Flight]) {
  require every flight in flights { minutes_in(flight.legs, :wisps) == 0 }
  claim every layer: Layer { variety.exact_overlap(flights, layer, :wisps) == 0 }
}

proof fn overlap_is_mutual(flights: [Flight], a: Layer, b: Layer) {
  claim variety.exact_overlap(flights, a, b) == variety.exact_overlap(flights, b, a)

  if flights.size > 0 { overlap_is_mutual(flights[1..], a, b) }
}

// The overlaps between layers can take away at most half of what the signals add.
proof fn signals_outweigh_the_rest(all: Overlaps, gap: PerLayer) {
  require all.stand_apart()
  claim every layer: Layer {
    squared(gap.of(layer)) * all.signals.of(layer) <= 2 * all.moved_by(gap)
  }

  pair_is_bounded(gap.puffs, gap.rolls, all.pr)
  pair_is_bounded(gap.puffs, gap.scales, all.ps)
  pair_is_bounded(gap.puffs, gap.wisps, all.pw)
  pair_is_bounded(gap.rolls, gap.scales, all.rs)
  pair_is_bounded(gap.rolls, gap.wisps, all.rw)
  pair_is_bounded(gap.scales, gap.wisps, all.sw)

  // What the pairs take from each layer is covered by half of its own signal.
  row_is_bounded(gap.puffs, all.signals.puffs, all.pr, all.ps, all.pw)
  row_is_bounded(gap.rolls, all.signals.rolls, all.pr, all.rs, all.rw)
  row_is_bounded(gap.scales, all.signals.scales, all.ps, all.rs, all.sw)
  row_is_bounded(gap.wisps, all.signals.wisps, all.pw, all.rw, all.sw)
}

proof fn pair_is_bounded(a: Int, b: Int, overlap: Int) {
  claim 2 * (a * b * overlap) + a * a * overlap.abs() + b * b * overlap.abs() >= 0
}

proof fn row_is_bounded(gap: Int, signal: Int, a: Int, b: Int, c: Int) {
  require 2 * (a.abs() + b.abs() + c.abs()) <= signal
  claim 0
    <= 2 * (gap * gap * a.abs() + gap * gap * b.abs() + gap * gap * c.abs())
    <= gap * gap * signal
  claim squared(gap) * signal == gap * gap * signal
}
