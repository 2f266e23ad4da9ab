import test_tabs { BrowserTab, css }
import ./careers { Career, launched, missed_by }
import ./challenge { Challenge }
import ./ground { Vector }
import ./opening { open_saved }
import ./player { read_gauges, read_habits }
import ./samples { aim_of, places, planted, shaky_flags }

with test_tabs

test "the debrief says what it made of flags at the map's edge" {
  challenge = Challenge { level: :student, seed: 1 }
  to_corner = challenge.round().flights.map(flight => flight.landing().times(-1))
  expect not open_saved(missed_by(challenge, List.filled(6, Vector {})))
    .has_text(css(".key"), "edge")

  one = open_saved(missed_by(challenge, to_corner[..1] + List.filled(5, Vector {})))
  expect one.has_text(css(".key"), "only counts along that edge")
  expect read_gauges(one).values() == [100.0, 100.0, 100.0] and one.count(css(".figure small")) == 3

  all = open_saved(missed_by(challenge, to_corner))
  expect all.has_text(css(".key"), "only a hunch") and all.count(css(".figure small")) == 0
  expect all.texts(css(".advice"))[0].starts_with("You may have given")
}

test "the habits' note says that a flag at the edge only counts along it" {
  flags = places([(915, 4465), (429, 3040), (2284, 1324), (8000, 2894), (6620, 2309), (7856, 777)])
  tab = open_saved(launched(Challenge { level: :student, seed: 77 }, flags))
  tab.click("Logbook")
  expect read_habits(tab, "dialog", ".figure") == ["220% ± 0", "100% ± 0", "100% ± 0"]
  expect read_habits(tab, "dialog", ".key")[0].ends_with(
    "These odds are for misses that scatter evenly. A flag at the map's edge may have been meant to go further, so it only counts along that edge."
  )
}

test "the habits' note calls them a hunch if every flag is in a corner" {
  tab = open_saved(launched(Challenge { level: :student, seed: 77 }, List.filled(6, Vector {})))
  tab.click("Logbook")
  expect read_habits(tab, "dialog", ".figure") == ["-95%", "29%", "-14%"]
  expect read_habits(tab, "dialog", ".key")[0].ends_with("so these weights are only a hunch.")
}

// This looks at all the page's words, so it covers a note that's added later.
fn expect_odds_with_their_condition(tab: BrowserTab) {
  pieces = tab.texts(css("p, li, figcaption")).filter(text => text.contains(" times in "))
  expect not pieces.is_empty()
  expect pieces.all(text => text.contains("for misses that scatter evenly"))
}

type Tenths = Int where 4 <= it <= 16
type Slip = Int where 0 <= it <= 1500

test "whatever her flags, no odds lack their condition, and just a flat habit has the warning" (
  challenge: Challenge,
  puffs_tenths: Tenths,
  slips: [(Slip, Slip); 6],
) {
  set_time_limit(5m)
  flights = challenge.round().flights
  var career = Career {}
  earlier = Challenge { level: challenge.level, seed: challenge.seed % 1000 + 1 }
  career.finish(earlier, shaky_flags(earlier, puffs: 0.5))
  career.finish(challenge, List.filled_by(6, i => {
    aim = aim_of(flights[i], F64(puffs_tenths) / 10.0)
    planted(aim.plus(Vector { x: slips[i].0, y: -slips[i].1 }))
  }))

  tab = open_saved(career.saves())
  verdicts = tab.texts(css(".findings .verdict"))
  expect tab.has_text(css("main"), "One round can mislead")
    == (verdicts.has("too much") or verdicts.has("too little"))
  for opener in ["Logbook", "How to play", "New round"] {
    tab.click(opener)
    expect_odds_with_their_condition(tab)
    tab.press("escape")
  }
}
