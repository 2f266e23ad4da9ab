import math
import test_tabs { BrowserTab, css }
import ./careers { Career, launched, missed_by, shaky_career, wild_challenge, wild_flags }
import ./challenge { Challenge }
import ./ground { Vector }
import ./opening { open_game, open_saved }
import ./player { number_at, numbers_in, place_of, play_flight, read_gauges, read_habits }
import ./samples { aim_of, middle, places, planted, shaky_flags }

with test_tabs

test "the debrief finds the habits of a player who goes only by what the page shows" {
  tab = open_game()
  for _ in 0..6 { play_flight(tab, [("puffs", 1.3), ("scales", 0.6)]) }
  gauges = read_gauges(tab)
  expect gauges.keys() == ["scales", "rolls", "puffs"]

  // The arrow keys move the flag in steps of 100 m, which blurs the weights a little.
  for i, percent in [60.0, 100.0, 130.0] { expect gauges.values()[i].is_near(percent, 2.0) }
  expect tab.texts(css(".verdict")) == ["too little", "about right", "too much"]
  expect tab.texts(css(".advice")) == [
    "You gave the scales too little weight, as if ten minutes in them were 6. You also gave the puffs too much weight.",
  ]

  points = tab.texts(css(".postcard strong")).map(text => numbers_in(text)[0])
  expect points == tab.texts(css(".tally li")).map(text => numbers_in(text)[0])
  expect points.size == 6 and number_at(tab, ".points") == math.sum(points)
  for number in 1..=6 {
    card = ".postcard:nth-child({number})"
    gap = place_of(tab, "{card} .flag") - place_of(tab, "{card} .balloon")
    expect number_at(tab, "{card} small") == (gap.length() * 10.0).round()
  }

  tab.click("Challenge a friend")
  expect (tab.copied() else "").ends_with("/?level=student&sky=1")
  tab.click("Fly another round")
  tab.click("Pilot")
  expect tab.is_visible("Flight 1 of 6") and number_at(tab, ".total") == 0.0
}

test "each gauge's needle, bar and whisker stand at its figures" {
  // Missing the opposite way makes every gauge lean to its other side.
  sign = each(1, -1)
  errors = List.filled_by(6, i => Vector { x: 100 * i - 300, y: 400 - 150 * i }.times(sign))
  tab = open_saved(missed_by(Challenge { level: :pilot, seed: 2 }, errors))
  for row in 1..=4 {
    gauge = ".gauges li:nth-child({row})"
    figures = numbers_in(tab.texts(css("{gauge} .figure"))[0].replace("%", " "))
    [scale, needle, whisker] = [".gauge", ".needle", ".whisker"].map(
      part => tab.bounding_box(css("{gauge} {part}"))
    ) else panic("a part is missing")
    percent = scale.width / 200.0
    expect (needle.x + needle.width / 2.0).is_near(scale.x + figures[0] * percent, 1.0)
    lean = tab.bounding_box(css("{gauge} .lean"))
    expect lean.x.is_near(scale.x + min(figures[0], 100.0) * percent, 1.0)
    expect lean.width.is_near((figures[0] - 100.0).abs() * percent, 1.0)
    expect whisker.x.is_near(scale.x + (figures[0] - figures[1]) * percent, 1.0)
    expect whisker.width.is_near(2.0 * figures[1] * percent, 1.0)
  }
}

test "the debrief says what it made of flags at the map's edge" {
  challenge = Challenge { level: :student, seed: 1 }
  to_corner = challenge.round().flights.map(flight => flight.landing().times(-1))
  expect not open_saved(missed_by(challenge, List.filled(6, Vector {})))
    .has_text(css(".key"), "edge")

  one = open_saved(missed_by(challenge, to_corner[..1] + List.filled(5, Vector {})))
  expect one.has_text(css(".key"), "only counts along that edge")
  expect read_gauges(one).values() == [100.0, 100.0, 100.0] and one.count(css(".figure small")) == 3

  all = open_saved(missed_by(challenge, to_corner))
  expect all.has_text(css(".key"), "only a hunch") and all.count(css(".figure small")) == 0
  expect all.texts(css(".advice"))[0].starts_with("You may have given")
}

test "a player whose flags only scatter isn't told flatly of a habit" {
  flags =
    places([(6500, 3600), (3100, 5000), (2500, 2700), (3400, 3700), (4000, 3600), (5500, 3200)])
  tab = open_saved(launched(Challenge { level: :pilot, seed: 77 }, flags))
  expect number_at(tab, ".points") == 521.0
  expect tab.texts(css(".figure")) == ["101% ± 16", "97% ± 23", "94% ± 16", "78% ± 25"]
  expect tab.texts(css(".verdict"))
    == ["about right", "maybe about right", "about right", "maybe too little"]
  expect tab.texts(css(".advice"))[0].starts_with("You may have given the puffs too little weight")
  expect tab.has_text(css(".key"), "39 times in 40")
}

test "a flat verdict from one round comes with a warning, and the odds with their condition" {
  // She has no habit, and only misjudged the winds' speeds.
  flags =
    places([(5972, 5368), (2365, 2931), (5887, 5566), (6780, 3176), (3983, 1469), (6176, 1913)])
  tab = open_saved(launched(Challenge { level: :pilot, seed: 13 }, flags))
  expect number_at(tab, ".points") == 477.0
  expect tab.texts(css(".figure")).reversed() == ["119% ± 38", "93% ± 25", "125% ± 23", "100% ± 27"]
  expect tab.texts(css(".verdict"))[1] == "too much"
  expect tab.texts(css(".advice"))
    == ["You gave the scales too much weight, as if ten minutes in them were 12."]
  expect tab.is_visible("One round can mislead. Your habits over five rounds are surer.")
  expect tab.has_text(css(".key"), "These odds are for misses that scatter evenly.")
}

test "flat habits add no warning to a round of maybes, and both notes give the condition" {
  tab = open_saved(shaky_career(25).saves())
  expect tab.texts(css(".findings .figure")).reversed()
    == ["73% ± 46", "95% ± 39", "91% ± 44", "91% ± 39"]
  expect tab.texts(css(".findings .verdict")).all(verdict => verdict.starts_with("maybe"))
  expect read_habits(tab, "main", ".figure")[0] == "76% ± 19"
  expect read_habits(tab, "main", ".verdict")[0] == "too little"
  expect not tab.has_text(css("main"), "can mislead")
  for note in [".findings .key", ".habits .key"] {
    expect tab.has_text(css(note), "These odds are for misses that scatter evenly.")
  }
}

test "a steady habit is still told flatly" {
  flags =
    places([(2009, 4798), (1221, 3445), (2872, 2338), (5920, 2189), (6373, 1504), (4748, 837)])
  tab = open_saved(launched(Challenge { level: :student, seed: 77 }, flags))
  expect number_at(tab, ".points") == 543.0
  expect tab.texts(css(".figure")) == ["100% ± 0", "100% ± 0", "70% ± 0"]
  expect tab.texts(css(".verdict")) == ["about right", "about right", "too little"]
}

test "the advice names every layer that's flatly off, the furthest first and then the lowest" {
  flags =
    places([(2617, 4599), (1219, 3857), (2735, 2028), (6087, 2664), (6154, 1205), (4477, 914)])
  tab = open_saved(launched(Challenge { level: :student, seed: 77 }, flags))
  expect tab.texts(css(".figure")) == ["130% ± 0", "80% ± 0", "70% ± 0"]
  expect tab.texts(css(".advice")) == [
    "You gave the puffs too little weight, as if ten minutes in them were 7. You also gave the scales too much weight and the rolls too little weight.",
  ]
}

test "six flags in the middle of the map earn no flat praise" {
  tab = open_saved(launched(Challenge { level: :ace, seed: 67 }, List.filled(6, middle)))
  expect number_at(tab, ".points") == 117.0
  expect tab.texts(css(".figure")) == ["92% ± 99", "91% ± 111", "30% ± 87", "41% ± 92"]
  expect tab.texts(css(".verdict"))
    == ["maybe about right", "maybe about right", "maybe too little", "maybe too little"]
}

test "weights that are near the truth, but loosely, can't rule out a habit" {
  flags =
    places([(2200, 4800), (1200, 3900), (2300, 1900), (6000, 1900), (5700, 2500), (5800, 700)])
  tab = open_saved(launched(Challenge { level: :student, seed: 77 }, flags))
  expect number_at(tab, ".points") == 476.0
  expect tab.texts(css(".figure")) == ["100% ± 57", "96% ± 40", "103% ± 49"]
  expect tab.texts(css(".verdict")) == List.filled(3, "maybe about right")
  expect tab.texts(css(".advice")) == ["Your flags show no habit, but they can't rule one out."]
}

test "the widest margins fit the narrowest phone" {
  tab = open_saved(launched(wild_challenge, wild_flags))
  tab.resize(320, 568)
  expect tab.has_text(css(".gauges"), "-1100% ± 10097")
  expect not tab.overflows_horizontally(css("html, .gauges"))
}

test "a picture reads one point in the singular" {
  // These are 2,575 m, 2,550 m and 2,576 m off, each toward the middle of the map.
  challenge = Challenge { level: :student, seed: 1 }
  flights = challenge.round().flights
  tab = open_saved(missed_by(challenge, List.filled_by(6, i => {
    meters = [2575, 2550, 2576, 0, 0, 0][i]
    Vector { x: if flights[i].landing().x < 4000 { meters } else { -meters } }
  })))

  expect tab.texts(css(".postcard strong"))[..4]
    == ["1 point", "2 points", "0 points", "100 points"]
}

// This looks at all the page's words, so it covers a note that's added later.
fn expect_odds_with_their_condition(tab: BrowserTab) {
  pieces = tab.texts(css("p, li, figcaption")).filter(text => text.contains(" times in "))
  expect not pieces.is_empty()
  expect pieces.all(text => text.contains("for misses that scatter evenly"))
}

type Tenths = Int where 4 <= it <= 16
type Slip = Int where 0 <= it <= 1500

test "whatever her flags, no odds lack their condition, and just a flat habit has the warning" (
  challenge: Challenge,
  puffs_tenths: Tenths,
  slips: [(Slip, Slip); 6],
) {
  set_time_limit(5m)
  flights = challenge.round().flights
  var career = Career {}
  earlier = Challenge { level: challenge.level, seed: challenge.seed % 1000 + 1 }
  career.finish(earlier, shaky_flags(earlier, puffs: 0.5))
  career.finish(challenge, List.filled_by(6, i => {
    aim = aim_of(flights[i], F64(puffs_tenths) / 10.0)
    planted(aim.plus(Vector { x: slips[i].0, y: -slips[i].1 }))
  }))

  tab = open_saved(career.saves())
  verdicts = tab.texts(css(".findings .verdict"))
  expect tab.has_text(css("main"), "One round can mislead")
    == (verdicts.has("too much") or verdicts.has("too little"))
  for opener in ["Logbook", "How to play", "New round"] {
    tab.click(opener)
    expect_odds_with_their_condition(tab)
    tab.press("escape")
  }
}

test "a layer that she leaves out is said to have stood still" {
  flags =
    places([(2519, 4953), (1591, 3634), (3146, 2811), (4775, 1860), (6257, 1128), (3298, 865)])
  tab = open_saved(launched(Challenge { level: :student, seed: 77 }, flags))
  expect number_at(tab, ".points") == 362.0
  expect tab.texts(css(".figure")).reversed() == ["0% ± 0", "100% ± 0", "100% ± 0"]
  expect tab.texts(css(".advice"))
    == ["You gave the puffs too little weight, as if they stood still."]
}

test "a needle stops at the end of its gauge" {
  flags = places([(3212, 5261), (1204, 5306), (1899, 2699), (5178, 3167), (6497, 431), (2691, 631)])
  tab = open_saved(launched(Challenge { level: :student, seed: 77 }, flags))
  expect number_at(tab, ".points") == 230.0
  expect tab.texts(css(".figure")).reversed() == ["0% ± 0", "100% ± 0", "210% ± 0"]
  (gauges, needles) = (tab.bounding_boxes(css(".gauge")), tab.bounding_boxes(css(".needle")))
  expect (needles[2].x + needles[2].width / 2.0).is_near(gauges[2].x, 1.0)
  expect (needles[0].x + needles[0].width / 2.0).is_near(gauges[0].x + gauges[0].width, 1.0)
}
