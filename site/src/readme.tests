import test_tabs { css }
import ./drawing { Point }
import ./opening { open_game }
import ./player { place_of, read_plan }

with test_tabs

test "README.md's example runs as it's shown" {
  tab = open_game("/?level=student&sky=1")
  tab.click("See the pilot's plan")
  expect place_of(tab, ".launch") == Point { x: 346.9, y: 447.8 }
  expect read_plan(tab) == [("rolls", 7.0), ("puffs", 5.0), ("scales", 4.0)]
  expect tab.texts(css("#winds li")) == [
    "Puffs drift 141 m east and 202 m north a minute.",
    "Rolls drift 299 m west and 133 m north a minute.",
    "Scales drift 171 m east and 27 m south a minute.",
  ]

  for _ in 0..7 { tab.press("left") }
  for _ in 0..18 { tab.press("up") }
  for step in ["Launch", "Skip to the landing"] { tab.click(step) }
  expect place_of(tab, ".balloon") == Point { x: 276.5, y: 264.5 }
  expect tab.texts(css(".points, .miss")) == ["100 points", "33 m"]
}
