import ./layers { Layer }

test "the advice is about a sure habit before a larger one that may be chance" {
  fair = Reading { layer: :puffs, weight: 1.05, margin: 0.01 }
  sure = Reading { layer: :rolls, weight: 1.2, margin: 0.1 }
  unsure = Reading { layer: :wisps, weight: -0.4, margin: 2.0 }
  expect in_words([fair]) == "On the whole, you gave every layer about the right weight."
  expect in_words([fair, sure, unsure])
    == "You gave the rolls too much weight, as if ten minutes in them were 12."
  expect in_words([fair, unsure])
    == "You may have given the wisps too little weight, as if they blew the other way."
}

test "the advice can name all four layers, and a tie goes by the percents that are shown" {
  readings = List.filled_by(4, i => {
    Reading { layer: Layer.all[i], weight: [0.8, 1.296, 0.696, 1.5][i], margin: 0.05 }
  })

  expect in_words(readings)
    == "You gave the wisps too much weight, as if ten minutes in them were 15. You also gave the rolls too much weight, the scales too little weight and the puffs too little weight."
  expect in_words(readings[..3].map(reading => Reading { ..reading, margin: 0.9 }))
    == "You may have given the rolls too much weight, as if ten minutes in them were 13."
}

// These are on both sides of each limit.
type Shown = Int where 88 <= it <= 112
type Margin = Int where 18 <= it <= 23

test "the advice only praises every layer if the figures bear that out for each" (
  figures: [(Shown, Margin?); 3],
) {
  said = in_words(List.filled_by(3, i => Reading {
    layer: Layer.all[i],
    weight: F64(figures[i].0) / 100.0,
    margin: figures[i].1.map(margin => F64(margin) / 100.0),
  }))

  if figures.any(((percent, _)) => percent < 90 or percent > 110) {
    expect said.starts_with("You may have given")
  } else if figures.all(((_, margin)) => margin is some(most) and most <= 20) {
    expect said == "On the whole, you gave every layer about the right weight."
  } else {
    expect said == "Your flags show no habit, but they can't rule one out."
  }
}
