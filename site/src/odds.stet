// The notes under the gauges, which say how far their figures can be trusted.
import ./verdicts { Reading }

pub fn for_round(readings: [Reading], has_flag_at_edge: Bool) -> Text {
  "100% is the layer's true drift. These weights fit your six flags best, and each whisker shows how far off that fit could be, 39 times in 40. So all the whiskers hold together at least nine times in ten. "
    + conditions(readings, has_flag_at_edge)
}

pub fn for_habits(readings: [Reading], has_flag_at_edge: Bool) -> Text {
  "These weights best fit all the flags of your latest rounds at this level, up to five. Each whisker shows how far off that fit could be, 39 times in 40. "
    + conditions(readings, has_flag_at_edge)
}

// The margins take every flag to be as shaky as any other, in every direction. Misjudged speeds
// aren't like that, and six flags can't tell which kind she makes. So this follows any odds.
fn conditions(readings: [Reading], has_flag_at_edge: Bool) -> Text {
  evenly = "These odds are for misses that scatter evenly."
  if has_flag_at_edge { "{evenly} {edge_note(readings)}" } else { evenly }
}

fn edge_note(readings: [Reading]) -> Str {
  if readings.any(reading => reading.margin is none) {
    "Too many of your flags were at the map's edge for that, so these weights are only a hunch."
  } else {
    "A flag at the map's edge may have been meant to go further, so it only counts along that edge."
  }
}
