// Saving her flags, across reloads and tabs.
import random
import test_tabs { css }
import ./careers { Saves, launched, missed_by }
import ./dealer { Seed, deal }
import ./drawing { Point, point }
import ./ground { Vector }
import ./opening { open_game, open_saved, store_saves }
import ./player { fly_with_flag, number_at, place_of, play_flight, reckon, walk_flag }

with test_tabs

const overtaken = "That flight was launched in another tab, so its flag stands."

test "a reload keeps the round and its points" {
  tab = open_game("/")
  play_flight(tab)
  launch = place_of(tab, ".launch")
  tab.reload()
  expect tab.is_visible("Flight 2 of 6") and place_of(tab, ".launch") == launch
  expect tab.texts(css(".total")) == ["Total 100"]
}

test "a reload in the middle of a flight doesn't give the flag back" {
  tab = open_game()
  walk_flag(tab, reckon(tab))
  tab.click("Launch")
  tab.reload()
  expect tab.is_visible("Flight 2 of 6") and tab.texts(css(".total")) == ["Total 100"]
}

test "a tab that's behind doesn't undo the flights of one that's ahead" {
  (ahead, behind) = (open_game(), open_game())
  play_flight(ahead)
  play_flight(ahead)
  play_flight(behind, [("puffs", 0.0)])
  points = behind.texts(css(".tally li"))
  expect points[..2] == ["100", "100"] and points[2] != "100"
  behind.reload()
  for tab in [ahead, behind] {
    expect tab.is_visible("Flight 4 of 6") and tab.texts(css(".tally li")) == points
  }
}

test "a tab that gets ahead doesn't replace the flag that another launched first" {
  link = "/?level=pilot&sky=77"
  (first, second) = (open_game(link), open_game(link))
  fly_with_flag(first, Point { x: 400.0, y: 300.0 })
  expect second.is_visible(overtaken) and second.is_visible("Flight 2 of 6")
  fly_with_flag(second, Point { x: 660.0, y: 300.0 })
  play_flight(second)
  first.reload()
  expect first.texts(css(".tally li"))[0] == "0"
}

test "a tab that slept through another's launch can't launch that flight again" {
  tab = open_game("/?level=pilot&sky=77")
  tab.click("See the pilot's plan")
  walk_flag(tab, Point { x: 660.0, y: 300.0 })
  saved = `{"challenge":{"level":"pilot","seed":77},"flags":[{"x":4000,"y":3000}]}`
  tab.store(:local, "balloon.round", saved, is_heard: false)
  tab.click("Launch")
  expect tab.is_visible(overtaken) and tab.is_visible("Flight 2 of 6")
  expect tab.texts(css(".tally li"))[0] == "0"
  tab.reload()
  expect tab.texts(css(".tally li"))[0] == "0"
}

test "a tab that slept through the rest of the round goes to the debrief when it launches" {
  tab = open_game()
  walk_flag(tab, reckon(tab))
  finished = missed_by(Challenge { level: :student, seed: 1 }, List.filled(6, Vector {}))
  store_saves(tab, finished, is_heard: false)
  tab.click("Launch")
  expect tab.texts(css(".findings h2")) == ["600 of 600 points"]
}

test "a link to a round that's been left goes on from where it was, after a new round too" {
  tab = open_game()
  play_flight(tab)
  tab.click("New round")
  tab.click("Ace")
  tab.visit("/?level=student&sky=1")
  expect tab.is_visible("Flight 2 of 6") and tab.texts(css(".total")) == ["Total 100"]
}

test "a flight isn't cut short by another tab's launch, which is caught up with afterward" {
  (tab, other) = (open_game(), open_game())
  walk_flag(tab, reckon(tab))
  tab.click("Launch")
  fly_with_flag(other, Point { x: 0.0, y: 0.0 })
  tab.click("Skip to the landing")
  expect tab.is_visible("Flight 1 of 6") and tab.is_visible("100 points")
  tab.click("Next flight")
  expect tab.is_visible("Flight 3 of 6")
}

// The first two tabs share a round, and the third plays another. A flight's points stand for its
// flag, since each tab misses by a different distance.
test "however three tabs take turns, a flight's points never change" {
  set_time_limit(2m)
  skies: List<Seed> = [1, 1, 2]
  tabs = skies.map(sky => open_game("/?level=student&sky={sky}"))
  var rng = random.new(each(1..=4)), seen = Map<(Seed, Int), Text>()
  for _ in 0..70 {
    turn = rng.below(3)
    tab = tabs[turn]
    if rng.below(6) == 0 {
      tab.reload()
    } else if tab.is_visible("Plant your flag on the map") {
      flight = deal(:student, skies[turn]).flights[number_at(tab, ".eyebrow").to_int_clamped() - 1]
      walk_flag(tab, point(flight.landing()) + Point { x: 30.0 * F64(turn), y: 0.0 })
    } else if tab.count(css("#advance")) == 1 {
      tab.click(css("#advance"))
    }

    for i, sky in skies {
      for flight, points in tabs[i].texts(css(".tally li")) {
        if points != "–" { expect seen.get_or_insert((sky, flight), points) == points }
      }
    }
  }

  expect seen.size >= 6
}

test "playing another round doesn't give back the flags of this one" {
  link = "/?level=pilot&sky=77"
  (tab, other) = (open_game(link), open_game())
  fly_with_flag(tab, Point { x: 400.0, y: 300.0 })
  play_flight(other)
  tab.reload()
  expect tab.is_visible("Flight 2 of 6") and tab.texts(css(".tally li"))[0] == "0"
}

test "a save from before earlier rounds were kept is still read" {
  saved = `{"challenge":{"level":"pilot","seed":77},"flags":[{"x":6600,"y":3000}]}`
  tab = open_saved(Saves { flags: saved })
  expect tab.is_visible("Flight 2 of 6") and tab.texts(css(".total")) == ["Total 98"]
}

test "just opening a friend's link doesn't lose your own round" {
  tab = open_game()
  play_flight(tab)
  tab.visit("/?level=ace&sky=9")
  expect tab.texts(css(".eyebrow")) == ["Flight 1 of 6 · Ace"]
  tab.visit("/")
  expect tab.texts(css(".eyebrow")) == ["Flight 2 of 6 · Student"]
}

test "a save that's damaged starts a round from its first flight, which can be saved" {
  off_the_map = `{"challenge":{"level":"student","seed":1},"flags":[{"x":-9,"y":0},{"x":1,"y":1}]}`
  tab = open_saved(Saves { flags: each("[", off_the_map) })
  expect tab.is_visible("Flight 1 of 6")
  play_flight(tab)
  tab.reload()
  expect tab.is_visible("Flight 2 of 6")
}

test "the game goes on when nothing can be saved" {
  tab = open_game()
  tab.set_storage_full(true)
  play_flight(tab)
  expect tab.is_visible("Flight 2 of 6")
}

test "flags that couldn't be saved are saved with the next one that can" {
  tab = open_game()
  tab.set_storage_full(true)
  for _ in 0..2 { play_flight(tab) }
  tab.set_storage_full(false)
  play_flight(tab)
  tab.reload()
  expect tab.is_visible("Flight 4 of 6") and tab.texts(css(".total")) == ["Total 300"]
}

test "a tab whose flag lost a race still skips another's flights, and saves its later ones" {
  tab = open_game()
  play_flight(tab)

  // Another tab saved its own first flag over this one's, and has launched a second.
  saved = `{"challenge":{"level":"student","seed":1},"flags":[{"x":0,"y":0},{"x":0,"y":0}]}`
  tab.store(:local, "balloon.round", saved)
  expect tab.is_visible("Flight 3 of 6") and tab.is_visible(overtaken)
  play_flight(tab)
  expect tab.texts(css(".tally li"))[..3] == ["100", "0", "100"]
  tab.reload()
  expect tab.texts(css(".tally li"))[..3] == ["0", "0", "100"]
}

test "a flag that's lost to a race with another round is saved with the next one" {
  tab = open_game()
  play_flight(tab)
  tab.store(:local, "balloon.round", `{"challenge":{"level":"ace","seed":5},"flags":[]}`)
  play_flight(tab)
  tab.reload()
  expect tab.is_visible("Flight 3 of 6") and tab.texts(css(".total")) == ["Total 200"]
}

test "a tab whose save has failed never saves over another's flags, and says that it can't save" {
  (tab, other) = (open_game(), open_game())
  tab.set_storage_full(true)
  play_flight(tab)
  tab.set_storage_full(false)
  fly_with_flag(other, Point { x: 0.0, y: 0.0 })
  play_flight(tab)
  expect tab.is_visible("Your changes couldn't be saved on this device.")
  tab.reload()
  expect tab.texts(css(".tally li"))[..2] == ["0", "–"]
}

test "a tab that slept through the launch of the very same flag is told, and still sees it fly" {
  tab = open_game()
  tab.click("See the pilot's plan")
  tab.press("up")
  flag = drawing.meters(place_of(tab, ".flag"))
  store_saves(tab, launched(Challenge { level: :student, seed: 1 }, [flag]), is_heard: false)
  tab.click("Launch")
  expect tab.is_visible(overtaken) and tab.is_visible("Skip to the landing")
}

test "a tab that slept through a save of another round launches with no notice" {
  tab = open_game()
  tab.click("See the pilot's plan")
  tab.press("up")
  saved = `{"challenge":{"level":"ace","seed":5},"flags":[]}`
  tab.store(:local, "balloon.round", saved, is_heard: false)
  tab.click("Launch")
  expect tab.count(css(".toast")) == 0 and tab.is_visible("Skip to the landing")
}
