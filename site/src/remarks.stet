// What the page says of some weights, whether they're from one round or several.
import ./weights { Reading }

// The margins take every flag to be as shaky as any other, in every direction. Misjudged speeds
// aren't like that, and six flags can't tell which kind she makes. So this follows any odds.
pub const odds_condition = "These odds are for misses that scatter evenly."

pub fn edge_note(readings: [Reading]) -> Str {
  if readings.any(reading => reading.margin is none) {
    "Too many of your flags were at the map's edge for that, so these weights are only a hunch."
  } else {
    "A flag at the map's edge may have been meant to go further, so it only counts along that edge."
  }
}

pub fn advice(readings: [Reading]) -> Text {
  if readings.all(reading => reading.verdict() == :about_right) {
    return "On the whole, you gave every layer about the right weight."
  }

  named = weights.worth_a_remark(readings)
  habit = named.first() else return "Your flags show no habit, but they can't rule one out."
  opening = if habit.verdict().is_sure { "You gave" } else { "You may have given" }
  minutes = (habit.weight * 10.0).round().to_int_clamped()
  effect = if minutes > 0 {
    "as if ten minutes in them were {minutes}"
  } else if minutes == 0 {
    "as if they stood still"
  } else {
    "as if they blew the other way"
  }

  first = "{opening} {fault(habit)}, {effect}."
  var others = named[1..].map(fault)
  last = others.pop() else return first
  if others.is_empty() { return "{first} You also gave {last}." }
  "{first} You also gave {others.join(", ")} and {last}."
}

fn fault(habit: Reading) -> Text {
  "the {habit.layer.name} {if habit.percent() > 100 { "too much" } else { "too little" }} weight"
}
