// The whole page: that nothing breaks it, and that it fits a phone.
import test_tabs { css, wait }
import ./drawing { Point }
import ./opening { blank_tab, open_game }
import ./player { plant, play_flight }
import ./screens { expect_in_sight, screens }

with test_tabs

test "random clicks, keys and reloads never break the page" {
  set_time_limit(3m)
  tab = open_game()
  tab.run_random_steps(80)
}

test "on a phone, the map, the plan and the button are all in sight" {
  set_time_limit(2m)
  screen = each(screens)
  tab = open_game(each("/?level=pilot&sky=77", "/?level=ace&sky=5"))
  tab.resize(screen.0, screen.1)
  parts = [".map", ".prompt", ".strip", "#advance"]
  expect_in_sight(tab, parts, screen)

  // The clouds' speeds are judged against the map, so it has to keep its size and its shape.
  map = tab.bounding_box(css(".map"))
  expect map.width >= 240.0 and map.height.is_near(map.width * 0.75, 1.0)
  for step in ["See the pilot's plan", "Map", "Launch"] {
    tab.click(step)
    expect_in_sight(tab, parts, screen)
    expect tab.bounding_box(css(".map")).width == map.width
  }

  tab.click("Skip to the landing")
  expect_in_sight(tab, [".map", ".prompt", "#advance"], screen)
}

test "on a phone, the longer words for a still sky leave the button in sight" {
  set_time_limit(2m)
  screen = each(screens)
  tab = blank_tab()
  tab.set_reduced_motion(true)
  tab.resize(screen.0, screen.1)
  tab.visit("/?level=ace&sky=5")
  expect_in_sight(tab, [".map", ".prompt", ".strip", "#advance"], screen)
}

test "on a phone, the notice to see the plan first doesn't cover the button that shows it" {
  tab = open_game()
  tab.resize(375, 600)
  tab.tap("Map")
  wait(1s)
  expect_in_sight(tab, [".toast", "#advance"], (375, 600))
}

test "on any phone, as many notices as can show leave the button clear" {
  set_time_limit(2m)
  screen = each(screens)
  tab = open_game("/?level=pilot&sky=77")
  tab.resize(screen.0, screen.1)
  for _ in 0..3 { plant(tab, Point { x: 50.0, y: 550.0 }) }
  wait(1s)
  expect tab.count(css(".toast")) == 3
  expect_in_sight(tab, [".toasts", "#advance"], screen)
}

test "on any phone, every dialog opens at its start" {
  set_time_limit(2m)
  tab = open_game("/?level=ace&sky=5")
  play_flight(tab)
  openers = tab.count(css(".masthead nav button"))
  expect openers >= 3
  for (width, height) in screens {
    tab.resize(width, height)
    for number in 1..=openers {
      tab.click(css(".masthead nav button:nth-child({number})"))
      wait(1s)
      expect tab.bounding_box(css("dialog h2")).y >= tab.bounding_box(css("dialog")).y
      expect_in_sight(tab, ["dialog"], (width, height))
      tab.press("escape")
    }
  }
}
