import test_tabs { BrowserTab, css }
import ./drawing { Point }
import ./opening { open_game }
import ./player { fly_with_flag, plant }

with test_tabs

fn picked_lanes(tab: BrowserTab) -> List<Text> {
  tab.texts(css(".lane[aria-pressed=true]")).map(lane => Text(lane.cut(' ').0))
}

test "picking a layer fades the others, until it's picked again" {
  tab = open_game()
  tab.click("Rolls")
  expect tab.count(css(".clouds.faint")) == 2 and tab.count(css(".rolls.faint")) == 0
  tab.click("Rolls")
  expect tab.count(css(".clouds.faint")) == 0
}

test "a layer stays picked through planting and landing, but not through any other step" {
  tab = open_game()
  tab.click("Rolls")
  tab.click("See the pilot's plan")
  expect picked_lanes(tab).is_empty()
  tab.click("Rolls")
  plant(tab, Point { x: 400.0, y: 300.0 })
  expect picked_lanes(tab) == ["Rolls"]
  tab.click("Launch")
  expect picked_lanes(tab).is_empty()
  tab.click("Rolls")
  tab.click("Skip to the landing")
  expect picked_lanes(tab) == ["Rolls"]
  tab.click("Next flight")
  expect picked_lanes(tab).is_empty()
}

test "no layer is picked at the start of a new round" {
  tab = open_game()
  for step in ["Rolls", "New round", "Student"] { tab.click(step) }
  expect picked_lanes(tab).is_empty()
}

test "no layer is picked once another tab has launched the flight that she's watching" {
  (tab, other) = (open_game(), open_game())
  tab.click("Rolls")
  fly_with_flag(other, Point { x: 400.0, y: 300.0 })
  expect tab.is_visible("Flight 2 of 6") and picked_lanes(tab).is_empty()
}
