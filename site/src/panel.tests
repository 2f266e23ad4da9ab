import test_tabs { BrowserTab, css }
import ./drawing { Point }
import ./opening { open_game }
import ./player {
  is_near, land_with_flag, number_at, numbers_in, place_of, read_gauges, reckon, walk_flag,
}
import ./screens { expect_in_sight }

with test_tabs

fn land_with_flag_off_by(error: Point) -> BrowserTab {
  tab = open_game()
  walk_flag(tab, reckon(tab) + error)
  tab.click("Launch")
  expect tab.count(css(".gauges, .target, .imagined")) == 0
  tab.click("Skip to the landing")
  tab
}

test "the miss and the points agree with where the flag and the balloon are drawn" {
  tab = land_with_flag_off_by(Point { x: -60.0, y: 80.0 })
  miss = ((place_of(tab, ".flag") - place_of(tab, ".balloon")).length() * 10.0).round()
  expect miss.is_near(1000.0, 71.0) and number_at(tab, ".miss") == miss
  points = (100.0 - (miss - 100.0) / 25.0).floor()
  expect number_at(tab, ".points") == points and number_at(tab, ".total") == points
  expect tab.texts(css(".tally li")) == ["{points.to_fixed(0)}", "–", "–", "–", "–", "–"]
  expect place_of(tab, ".target") == place_of(tab, ".balloon")
  expect tab.attribute(css(".target circle:last-of-type"), "r") == "135"
}

test "the weights that are shown for one flight lead to the flag, as the dashed route does" {
  tab = land_with_flag_off_by(Point { x: -60.0, y: 80.0 })
  flag = place_of(tab, ".flag")
  dashes = numbers_in(tab.attribute(css(".dashes"), "d") else "")
  expect is_near(Point { x: dashes[dashes.size - 2], y: dashes[dashes.size - 1] }, flag)

  // Each figure is rounded to a whole percent.
  shown = read_gauges(tab)
  names = shown.keys()
  weights = names.map(name => (name[..], (shown.get(name) else 0.0) / 100.0))
  expect is_near(reckon(open_game(browser: "another"), weights), flag, within: 3.0)
  expect tab.texts(css(".verdict")).all(words => words.starts_with("maybe"))
}

test "a flag on the landing may have given every layer about the right weight" {
  tab = land_with_flag_off_by(Point.zero())
  expect tab.texts(css(".verdict")) == List.filled(3, "maybe about right")
}

test "one flag earns no flat praise, and the words for that fit the narrowest phone" {
  tab = open_game("/?level=pilot&sky=77")
  land_with_flag(tab, Point { x: 400.0, y: 300.0 })
  expect tab.texts(css(".gauges li:last-child > span")) == ["Puffs", "", "94%", "maybe about right"]
  tab.resize(320, 568)
  row = [".name", ".gauge", ".figure", ".verdict"].map(part => ".gauges li:last-child {part}")
  expect_in_sight(tab, row + ["#advance"], (320, 568))
}

test "each band of points has its own praise, to the meter" {
  (meters, points, praise) = each(
    (100, 100, "Right on the flag!"),
    (101, 99, "Within a stroll"),
    (475, 85, "Within a stroll"),
    (476, 84, "A few fields away"),
    (975, 65, "A few fields away"),
    (976, 64, "A long walk"),
    (1725, 35, "A long walk"),
    (1726, 34, "Send the truck"),
  )

  landing = Point { x: 276.5, y: 264.5 }
  tab = open_game("/?level=student&sky=1")
  land_with_flag(tab, landing + Point { x: F64(meters) / 10.0, y: 0.0 })
  expect place_of(tab, ".balloon") == landing and number_at(tab, ".miss") == F64(meters)
  expect tab.texts(css(".headline > *")) == [praise, "{points} points"]
}
