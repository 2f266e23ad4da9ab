import test_tabs { css, open_blank_tab }
import ./player { open_game, place_of, play_flight, reckon, walk_flag }

with test_tabs

test "a reload keeps the round and its points" {
  tab = open_game("/")
  play_flight(tab)
  launch = place_of(tab, ".launch")
  tab.reload()
  expect tab.is_visible("Flight 2 of 6") and place_of(tab, ".launch") == launch
  expect tab.texts(css(".total")) == ["Total 100"]
}

test "a reload in the middle of a flight doesn't give the flag back" {
  tab = open_game()
  walk_flag(tab, reckon(tab))
  tab.click("Launch")
  tab.reload()
  expect tab.is_visible("Flight 2 of 6") and tab.texts(css(".total")) == ["Total 100"]
}

test "a tab that's behind doesn't undo the flights of one that's ahead" {
  (ahead, behind) = (open_game(), open_game())
  play_flight(ahead)
  play_flight(ahead)
  play_flight(behind, [("puffs", 0.0)])
  behind.reload()
  expect behind.is_visible("Flight 3 of 6") and behind.texts(css(".total")) == ["Total 200"]
}

test "just opening a friend's link doesn't lose your own round" {
  tab = open_game()
  play_flight(tab)
  tab.visit("/?level=ace&sky=9")
  expect tab.texts(css(".eyebrow")) == ["Flight 1 of 6 · Ace"]
  tab.visit("/")
  expect tab.texts(css(".eyebrow")) == ["Flight 2 of 6 · Student"]
}

test "a save that's damaged starts a round from its first flight, which can be saved" {
  tab = open_blank_tab()
  off_the_map = `{"challenge":{"level":"student","seed":1},"flags":[{"x":-9,"y":0},{"x":1,"y":1}]}`
  tab.store(:local, "balloon.round", each("[", off_the_map))
  tab.visit("/")
  tab.set_frame_rate(4)
  expect tab.is_visible("Flight 1 of 6")
  play_flight(tab)
  tab.reload()
  expect tab.is_visible("Flight 2 of 6")
}

test "the game goes on when nothing can be saved" {
  tab = open_game()
  tab.set_storage_full(true)
  play_flight(tab)
  expect tab.is_visible("Flight 2 of 6")
}
