// The weight that a player gave a layer, and what can be said of it. A weight of 1 is the truth,
// and 1.3 means that she added 30% too much of that layer's drift.
import ./layers { Layer }

// A weight that's within this many percent of the truth is about right.
pub const tolerance = 10

// With a margin of more percent than this, it's only maybe about right.
const widest_sure_margin = 20

// If her misses scatter evenly, the player's own weight is within `margin` of `weight` 39 times in
// 40. A reading from too few flags has no margin, since there's no telling how far off it is.
pub data Reading { key layer: Layer, weight: F64, margin: F64? = none }

pub table Verdict   | words: Str          | is_sure: Bool | is_habit: Bool {
  too_little        | "too little"        | true          | true
  maybe_too_little  | "maybe too little"  | false         | true
  about_right       | "about right"       | true          | false
  maybe_about_right | "maybe about right" | false         | false
  maybe_too_much    | "maybe too much"    | false         | true
  too_much          | "too much"          | true          | true
}

claim every verdict: Verdict {
  verdict.is_sure == (verdict is :too_much | :too_little | :about_right)
}

claim every verdict: Verdict { verdict.is_sure != verdict.words.starts_with("maybe") }

pub fn Reading.percent(self) -> Int { to_percent(@weight) }
pub fn Reading.margin_percent(self) -> Int? { @margin.map(to_percent) }

pub fn Reading.verdict(self) -> Verdict {
  spec percent = @percent()
  claim (result is :about_right | :maybe_about_right) == (90 <= percent <= 110)
  claim result.is_habit == (percent < 90 or percent > 110)
  claim (result == :about_right)
    == (90 <= percent <= 110 and @margin_percent() is some(most) and most <= 20)
  claim (result is :too_much | :maybe_too_much) == (percent > 110)

  // A habit is told flatly just when the truth is outside its margin.
  spec error = (percent - 100).abs()
  claim (result is :too_much | :too_little)
    == (error > 10 and @margin_percent() is some(most) and error > most)

  // With no margin, nothing is said flatly.
  claim if @margin is none { result.words.starts_with("maybe") }

  judge(@percent(), @margin_percent())
}

fn to_percent(weight: F64) -> Int { (weight * 100.0).round().to_int_clamped(-99_999, 99_999) }

// This goes by the rounded figures that are shown, so that the words never disagree with them.
fn judge(percent: Int, margin: Int?) -> Verdict {
  error = percent - 100
  if error.abs() <= tolerance {
    if margin is some(most) and most <= widest_sure_margin {
      :about_right
    } else {
      :maybe_about_right
    }
  } else if margin is some(most) and error.abs() > most {
    if error > 0 { :too_much } else { :too_little }
  } else {
    if error > 0 { :maybe_too_much } else { :maybe_too_little }
  }
}

pub fn Reading.is_flatly_off(self) -> Bool { @verdict() is :too_much | :too_little }
