import test_tabs { css, open_blank_tab }
import ./drawing { Point }
import ./player { fly_with_flag, open_game, place_of, play_flight, reckon, walk_flag }

with test_tabs

test "a reload keeps the round and its points" {
  tab = open_game("/")
  play_flight(tab)
  launch = place_of(tab, ".launch")
  tab.reload()
  expect tab.is_visible("Flight 2 of 6") and place_of(tab, ".launch") == launch
  expect tab.texts(css(".total")) == ["Total 100"]
}

test "a reload in the middle of a flight doesn't give the flag back" {
  tab = open_game()
  walk_flag(tab, reckon(tab))
  tab.click("Launch")
  tab.reload()
  expect tab.is_visible("Flight 2 of 6") and tab.texts(css(".total")) == ["Total 100"]
}

test "a tab that's behind doesn't undo the flights of one that's ahead" {
  (ahead, behind) = (open_game(), open_game())
  play_flight(ahead)
  play_flight(ahead)
  play_flight(behind, [("puffs", 0.0)])
  behind.reload()
  expect behind.is_visible("Flight 3 of 6") and behind.texts(css(".total")) == ["Total 200"]
}

test "a tab that gets ahead doesn't replace the flag that another launched first" {
  link = "/?level=pilot&sky=77"
  (first, second) = (open_game(link), open_game(link))
  fly_with_flag(first, Point { x: 400.0, y: 300.0 })
  fly_with_flag(second, Point { x: 660.0, y: 300.0 })
  play_flight(second)
  first.reload()
  expect first.texts(css(".tally li"))[0] == "0"
}

test "playing another round doesn't give back the flags of this one" {
  link = "/?level=pilot&sky=77"
  (tab, other) = (open_game(link), open_game())
  fly_with_flag(tab, Point { x: 400.0, y: 300.0 })
  play_flight(other)
  tab.reload()
  expect tab.is_visible("Flight 2 of 6") and tab.texts(css(".tally li"))[0] == "0"
}

test "a save from before earlier rounds were kept is still read" {
  tab = open_blank_tab()
  saved = `{"challenge":{"level":"pilot","seed":77},"flags":[{"x":6600,"y":3000}]}`
  tab.store(:local, "balloon.round", saved)
  tab.visit("/")
  expect tab.is_visible("Flight 2 of 6") and tab.texts(css(".total")) == ["Total 98"]
}

test "just opening a friend's link doesn't lose your own round" {
  tab = open_game()
  play_flight(tab)
  tab.visit("/?level=ace&sky=9")
  expect tab.texts(css(".eyebrow")) == ["Flight 1 of 6 · Ace"]
  tab.visit("/")
  expect tab.texts(css(".eyebrow")) == ["Flight 2 of 6 · Student"]
}

test "a save that's damaged starts a round from its first flight, which can be saved" {
  tab = open_blank_tab()
  off_the_map = `{"challenge":{"level":"student","seed":1},"flags":[{"x":-9,"y":0},{"x":1,"y":1}]}`
  tab.store(:local, "balloon.round", each("[", off_the_map))
  tab.visit("/")
  tab.set_frame_rate(4)
  expect tab.is_visible("Flight 1 of 6")
  play_flight(tab)
  tab.reload()
  expect tab.is_visible("Flight 2 of 6")
}

test "the game goes on when nothing can be saved" {
  tab = open_game()
  tab.set_storage_full(true)
  play_flight(tab)
  expect tab.is_visible("Flight 2 of 6")
}
