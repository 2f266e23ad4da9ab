// The proof that a round tells any two players apart, if they weigh any of its layers differently.
// Nothing here runs.
import ./flight { Flight }
import ./layers { Layer }
import ./round { Round }
import ./variety

// A number for each layer, such as the weights that a player gives them, in as fine a unit as you
// like.
pub spec data PerLayer { puffs: Int, rolls: Int, scales: Int, wisps: Int }

spec fn PerLayer.of(self, layer: Layer) -> Int {
  match layer {
    :puffs => @puffs
    :rolls => @rolls
    :scales => @scales
    :wisps => @wisps
  }
}

spec fn PerLayer.dot(self, other: PerLayer) -> Int {
  opaque
  @puffs * other.puffs + @rolls * other.rolls + @scales * other.scales + @wisps * other.wisps
}

// A player plants her flag `weights.dot(east(flight))` east of the launch, and likewise south.
spec fn east(flight: Flight) -> PerLayer {
  PerLayer {
    puffs: flight.drift(:puffs).x,
    rolls: flight.drift(:rolls).x,
    scales: flight.drift(:scales).x,
    wisps: flight.drift(:wisps).x,
  }
}

spec fn south(flight: Flight) -> PerLayer {
  PerLayer {
    puffs: flight.drift(:puffs).y,
    rolls: flight.drift(:rolls).y,
    scales: flight.drift(:scales).y,
    wisps: flight.drift(:wisps).y,
  }
}

// Two players whose flags agree on all six flights gave every layer of the round the same weight.
pub proof fn same_flags_mean_same_weights(round: Round, her: PerLayer, his: PerLayer) {
  require every flight in round.flights {
    her.dot(east(flight)) == his.dot(east(flight))
      and her.dot(south(flight)) == his.dot(south(flight))
  }

  claim every layer: Layer {
    if round.level.has(layer) { her.of(layer) == his.of(layer) }
  }

  gap = PerLayer {
    puffs: her.puffs - his.puffs,
    rolls: her.rolls - his.rolls,
    scales: her.scales - his.scales,
    wisps: if round.level.has(:wisps) { her.wisps - his.wisps } else { 0 },
  }

  prove every flight in round.flights {
    gap.dot(east(flight)) == 0 and gap.dot(south(flight)) == 0
  } by {
    gap_cancels(her, his, gap, east(flight))
    gap_cancels(her, his, gap, south(flight))
  }

  layer = widest(gap)
  if gap.of(layer) != 0 {
    overlaps_cancel(round.flights, gap, layer)
    widest_cannot_cancel(gap, overlaps(round.flights, layer), layer)
  }
}

proof fn gap_cancels(her: PerLayer, his: PerLayer, gap: PerLayer, drifts: PerLayer) {
  require her.dot(drifts) == his.dot(drifts)
  require every layer: Layer {
    gap.of(layer) == her.of(layer) - his.of(layer) or drifts.of(layer) == 0
  }

  claim gap.dot(drifts) == 0
}

spec fn widest(gap: PerLayer) -> Layer {
  claim every layer: Layer { gap.of(layer).abs() <= gap.of(result).abs() }

  lower: Layer = if gap.puffs.abs() >= gap.rolls.abs() { :puffs } else { :rolls }
  upper: Layer = if gap.scales.abs() >= gap.wisps.abs() { :scales } else { :wisps }
  if gap.of(lower).abs() >= gap.of(upper).abs() { lower } else { upper }
}

spec fn overlaps(flights: [Flight], layer: Layer) -> PerLayer {
  PerLayer {
    puffs: variety.exact_overlap(flights, layer, :puffs),
    rolls: variety.exact_overlap(flights, layer, :rolls),
    scales: variety.exact_overlap(flights, layer, :scales),
    wisps: variety.exact_overlap(flights, layer, :wisps),
  }
}

// If a gap in the weights moves no flag, each layer's overlaps add up to nothing under that gap.
proof fn overlaps_cancel(flights: [Flight], gap: PerLayer, layer: Layer) {
  require every flight in flights { gap.dot(east(flight)) == 0 and gap.dot(south(flight)) == 0 }
  claim gap.dot(overlaps(flights, layer)) == 0

  if flights.size > 0 {
    (first, rest) = (flights[0], flights[1..])
    overlaps_cancel(rest, gap, layer)
    drift = first.drift(layer)
    partial = plus_times(overlaps(rest, layer), drift.x, east(first))

    // The first flight adds a multiple of its eastward drifts, which cancel.
    still_cancels(gap, overlaps(rest, layer), drift.x, east(first))

    // It adds a multiple of its southward ones too, and so do they.
    still_cancels(gap, partial, drift.y, south(first))
  }
}

spec fn plus_times(a: PerLayer, factor: Int, b: PerLayer) -> PerLayer {
  PerLayer {
    puffs: a.puffs + factor * b.puffs,
    rolls: a.rolls + factor * b.rolls,
    scales: a.scales + factor * b.scales,
    wisps: a.wisps + factor * b.wisps,
  }
}

proof fn still_cancels(gap: PerLayer, a: PerLayer, factor: Int, b: PerLayer) {
  require gap.dot(a) == 0 and gap.dot(b) == 0
  claim gap.dot(plus_times(a, factor, b)) == 0
}

// But they can't for the layer with the widest gap, whose own signal outweighs all the rest.
proof fn widest_cannot_cancel(gap: PerLayer, row: PerLayer, widest: Layer) {
  require row.puffs.abs() + row.rolls.abs() + row.scales.abs() + row.wisps.abs()
    < 2 * row.of(widest)
  require gap.of(widest) != 0
  require every layer: Layer { gap.of(layer).abs() <= gap.of(widest).abs() }
  claim gap.dot(row) != 0

  most = gap.of(widest)
  product_is_bounded(gap.puffs, most, row.puffs)
  product_is_bounded(gap.rolls, most, row.rolls)
  product_is_bounded(gap.scales, most, row.scales)
  product_is_bounded(gap.wisps, most, row.wisps)
  prove most.abs() * (row.puffs.abs() + row.rolls.abs() + row.scales.abs() + row.wisps.abs())
    < 2 * (most * row.of(widest)).abs()
}

proof fn product_is_bounded(small: Int, large: Int, factor: Int) {
  require small.abs() <= large.abs()
  claim (small * factor).abs() <= large.abs() * factor.abs()
}
