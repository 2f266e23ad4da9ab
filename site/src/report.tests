import math
import test_tabs { css }
import ./careers { launched, shaky_career }
import ./challenge { Challenge }
import ./opening { open_game, open_saved }
import ./player { number_at, numbers_in, place_of, play_flight, read_gauges, read_habits }
import ./samples { middle, places }

with test_tabs

test "the debrief finds the habits of a player who goes only by what the page shows" {
  tab = open_game()
  for _ in 0..6 { play_flight(tab, [("puffs", 1.3), ("scales", 0.6)]) }
  gauges = read_gauges(tab)
  expect gauges.keys() == ["scales", "rolls", "puffs"]

  // The arrow keys move the flag in steps of 100 m, which blurs the weights a little.
  for i, percent in [60.0, 100.0, 130.0] { expect gauges.values()[i].is_near(percent, 2.0) }
  expect tab.texts(css(".verdict")) == ["too little", "about right", "too much"]
  expect tab.texts(css(".advice")) == [
    "You gave the scales too little weight, as if ten minutes in them were 6. You also gave the puffs too much weight.",
  ]

  points = tab.texts(css(".postcard strong")).map(text => numbers_in(text)[0])
  expect points == tab.texts(css(".tally li")).map(text => numbers_in(text)[0])
  expect points.size == 6 and number_at(tab, ".points") == math.sum(points)
  for number in 1..=6 {
    card = ".postcard:nth-child({number})"
    gap = place_of(tab, "{card} .flag") - place_of(tab, "{card} .balloon")
    expect number_at(tab, "{card} small") == (gap.length() * 10.0).round()
  }

  tab.click("Challenge a friend")
  expect (tab.copied() else "").ends_with("/?level=student&sky=1")
  tab.click("Fly another round")
  tab.click("Pilot")
  expect tab.is_visible("Flight 1 of 6") and number_at(tab, ".total") == 0.0
}

test "a player whose flags only scatter isn't told flatly of a habit" {
  flags =
    places([(6500, 3600), (3100, 5000), (2500, 2700), (3400, 3700), (4000, 3600), (5500, 3200)])
  tab = open_saved(launched(Challenge { level: :pilot, seed: 77 }, flags))
  expect number_at(tab, ".points") == 521.0
  expect tab.texts(css(".figure")) == ["101% ± 16", "97% ± 23", "94% ± 16", "78% ± 25"]
  expect tab.texts(css(".verdict"))
    == ["about right", "maybe about right", "about right", "maybe too little"]
  expect tab.texts(css(".advice"))[0].starts_with("You may have given the puffs too little weight")
  expect tab.has_text(css(".key"), "39 times in 40")
}

test "a flat verdict from one round comes with a warning, and the odds with their condition" {
  // She has no habit, and only misjudged the winds' speeds.
  flags =
    places([(5972, 5368), (2365, 2931), (5887, 5566), (6780, 3176), (3983, 1469), (6176, 1913)])
  tab = open_saved(launched(Challenge { level: :pilot, seed: 13 }, flags))
  expect number_at(tab, ".points") == 477.0
  expect tab.texts(css(".figure")).reversed() == ["119% ± 38", "93% ± 25", "125% ± 23", "100% ± 27"]
  expect tab.texts(css(".verdict"))[1] == "too much"
  expect tab.texts(css(".advice"))
    == ["You gave the scales too much weight, as if ten minutes in them were 12."]
  expect tab.is_visible("One round can mislead. Your habits over five rounds are surer.")
  expect tab.has_text(css(".key"), "These odds are for misses that scatter evenly.")
}

test "flat habits add no warning to a round of maybes, and both notes give the condition" {
  tab = open_saved(shaky_career(25).saves())
  expect tab.texts(css(".findings .figure")).reversed()
    == ["73% ± 46", "95% ± 39", "91% ± 44", "91% ± 39"]
  expect tab.texts(css(".findings .verdict")).all(verdict => verdict.starts_with("maybe"))
  expect read_habits(tab, "main", ".figure")[0] == "76% ± 19"
  expect read_habits(tab, "main", ".verdict")[0] == "too little"
  expect not tab.has_text(css("main"), "can mislead")
  for note in [".findings .key", ".habits .key"] {
    expect tab.has_text(css(note), "These odds are for misses that scatter evenly.")
  }
}

test "a steady habit is told flatly" {
  flags =
    places([(2009, 4798), (1221, 3445), (2872, 2338), (5920, 2189), (6373, 1504), (4748, 837)])
  tab = open_saved(launched(Challenge { level: :student, seed: 77 }, flags))
  expect number_at(tab, ".points") == 543.0
  expect tab.texts(css(".figure")) == ["100% ± 0", "100% ± 0", "70% ± 0"]
  expect tab.texts(css(".verdict")) == ["about right", "about right", "too little"]
}

test "the advice names every layer that's flatly off, the furthest first and then the lowest" {
  flags =
    places([(2617, 4599), (1219, 3857), (2735, 2028), (6087, 2664), (6154, 1205), (4477, 914)])
  tab = open_saved(launched(Challenge { level: :student, seed: 77 }, flags))
  expect tab.texts(css(".figure")) == ["130% ± 0", "80% ± 0", "70% ± 0"]
  expect tab.texts(css(".advice")) == [
    "You gave the puffs too little weight, as if ten minutes in them were 7. You also gave the scales too much weight and the rolls too little weight.",
  ]
}

test "six flags in the middle of the map earn no flat praise" {
  tab = open_saved(launched(Challenge { level: :ace, seed: 67 }, List.filled(6, middle)))
  expect number_at(tab, ".points") == 117.0
  expect tab.texts(css(".figure")) == ["92% ± 99", "91% ± 111", "30% ± 87", "41% ± 92"]
  expect tab.texts(css(".verdict"))
    == ["maybe about right", "maybe about right", "maybe too little", "maybe too little"]
}

test "weights that are near the truth, but loosely, can't rule out a habit" {
  flags =
    places([(2200, 4800), (1200, 3900), (2300, 1900), (6000, 1900), (5700, 2500), (5800, 700)])
  tab = open_saved(launched(Challenge { level: :student, seed: 77 }, flags))
  expect number_at(tab, ".points") == 476.0
  expect tab.texts(css(".figure")) == ["100% ± 57", "96% ± 40", "103% ± 49"]
  expect tab.texts(css(".verdict")) == List.filled(3, "maybe about right")
  expect tab.texts(css(".advice")) == ["Your flags show no habit, but they can't rule one out."]
}

test "a layer that she leaves out is said to have stood still" {
  flags =
    places([(2519, 4953), (1591, 3634), (3146, 2811), (4775, 1860), (6257, 1128), (3298, 865)])
  tab = open_saved(launched(Challenge { level: :student, seed: 77 }, flags))
  expect number_at(tab, ".points") == 362.0
  expect tab.texts(css(".figure")).reversed() == ["0% ± 0", "100% ± 0", "100% ± 0"]
  expect tab.texts(css(".advice"))
    == ["You gave the puffs too little weight, as if they stood still."]
}
