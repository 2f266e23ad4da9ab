// Which layers the page advises her about, whether from one round or several, and in what words.
import ./verdicts { Reading }

spec fn goes_before(a: Reading, b: Reading) -> Bool {
  spec (a_off, b_off) = ((a.percent() - 100).abs(), (b.percent() - 100).abs())
  a_off > b_off or (a_off == b_off and Int(a.layer) <= Int(b.layer))
}

// The readings that the advice names, in order. Those are all that are flatly off, or else the
// furthest that may be. It's empty if they're all about right, or maybe so.
pub fn worth_a_remark(readings: [Reading]) -> List<Reading> {
  spec flat = readings.filter(reading => reading.verdict() is :too_much | :too_little)
  claim result.is_empty() == every reading in readings { 90 <= reading.percent() <= 110 }
  claim every i in 1..result.size { goes_before(result[i - 1], result[i]) }
  claim if not flat.is_empty() { is_permutation(result, flat) } else { result.size <= 1 }
  claim if flat.is_empty() and result.first() is some(furthest) {
    every reading in readings { goes_before(furthest, reading) }
  }

  // No layer is blamed that she weighs about right.
  claim every blamed in result {
    blamed.verdict().is_habit and any reading in readings { identical(reading, blamed) }
  }

  flatly_off = readings.filter(reading => reading.is_flatly_off())
  if not flatly_off.is_empty() { return flatly_off.sorted_by(rank) }
  var maybe_off = readings.filter(reading => reading.verdict().is_habit).sorted_by(rank)
  maybe_off.truncate(1)
  maybe_off
}

// The furthest from 100% comes first, and then the lowest layer.
fn rank(reading: Reading) -> (Int, Int) { (-(reading.percent() - 100).abs(), Int(reading.layer)) }

pub fn in_words(readings: [Reading]) -> Text {
  if readings.all(reading => reading.verdict() == :about_right) {
    return "On the whole, you gave every layer about the right weight."
  }

  named = worth_a_remark(readings)
  habit = named.first() else return "Your flags show no habit, but they can't rule one out."
  opening = if habit.verdict().is_sure { "You gave" } else { "You may have given" }
  minutes = (habit.weight * 10.0).round().to_int_clamped()
  effect = if minutes > 0 {
    "as if ten minutes in them were {minutes}"
  } else if minutes == 0 {
    "as if they stood still"
  } else {
    "as if they blew the other way"
  }

  first = "{opening} {fault(habit)}, {effect}."
  var others = named[1..].map(fault)
  last = others.pop() else return first
  if others.is_empty() { return "{first} You also gave {last}." }
  "{first} You also gave {others.join(", ")} and {last}."
}

fn fault(habit: Reading) -> Text {
  "the {habit.layer.name} {if habit.percent() > 100 { "too much" } else { "too little" }} weight"
}
