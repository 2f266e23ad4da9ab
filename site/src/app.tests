import codec
import test_tabs { css, wait }
import ./dealer { deal }
import ./drawing { Point, point }
import ./layers { Layer }
import ./opening { blank_tab, open_game }
import ./player { is_near, numbers_in, plant, play_flight, watch_layer }
import ./screens { expect_in_sight, screens }

with test_tabs

test "in one second, each layer's clouds move one minute of its wind" {
  tab = open_game()
  flight = deal(:student, 1).flights[0]
  expect tab.count(css(".clouds")) == 3
  for layer in Layer.all[..3] {
    expect is_near(watch_layer(tab, layer.name), point(flight.winds.at(layer)))
  }
}

test "each layer's clouds have the shape and the color of its glyph on the strip" {
  tab = open_game("/?level=pilot&sky=1")
  for layer in Layer.all {
    glyph = css(".lane[aria-label={layer.title}] path")
    cloud = css(".clouds.{layer.name} .cloud:first-child .vapor")
    expect tab.attribute(cloud, "d") == layer.outline and tab.attribute(glyph, "d") == layer.outline
    expect tab.attribute(glyph, "fill") == "{layer.color}"

    // The browser spells a style's color its own way.
    rgb = codec.from_hex("{layer.color}".replace("#", "")) else panic("it isn't in hex")
    expect tab.attribute(css(".clouds.{layer.name}"), "style")
      == "color: rgb({rgb[0]}, {rgb[1]}, {rgb[2]});"
  }
}

test "picking a layer fades the others, until it's picked again" {
  tab = open_game()
  tab.click("Rolls")
  expect tab.count(css(".clouds.faint")) == 2 and tab.count(css(".rolls.faint")) == 0
  tab.click("Rolls")
  expect tab.count(css(".clouds.faint")) == 0
}

test "clouds that are held still trail a dot for each minute of their drift" {
  tab = open_game()
  wind = watch_layer(tab, "rolls")
  expect tab.count(css(".trail")) == 0
  tab.click("Hold the clouds still")
  expect watch_layer(tab, "rolls") == Point.zero()
  third_dot = css(".rolls .cloud:first-child circle:nth-of-type(3)")
  [x, y] = ["cx", "cy"].map(name => numbers_in(tab.attribute(third_dot, name) else "")[0])
    else panic("no dot")
  expect is_near(Point { x, y }, wind * -3.0)
}

test "the help opens and closes, and leaves the game as it was" {
  tab = open_game()
  tab.click("How to play")
  expect tab.is_visible("A flag within 100 m scores 100 points, and each further 25 m costs one.")
  expect tab.texts(css("dialog li strong"))[4..] == ["Look back.", "Drill.", "Remove."]
  tab.press("escape")
  expect tab.count(css("dialog")) == 0 and tab.is_visible("Watch the clouds")
}

test "random clicks, keys and reloads never break the page" {
  set_time_limit(3m)
  tab = open_game()
  tab.run_random_steps(80)
}

test "on a phone, the map, the plan and the button are all in sight" {
  set_time_limit(2m)
  screen = each(screens)
  tab = open_game(each("/?level=pilot&sky=77", "/?level=ace&sky=5"))
  tab.resize(screen.0, screen.1)
  parts = [".map", ".prompt", ".strip", "#advance"]
  expect_in_sight(tab, parts, screen)

  // The clouds' speeds are judged against the map, so it has to keep its size and its shape.
  map = tab.bounding_box(css(".map"))
  expect map.width >= 240.0 and map.height.is_near(map.width * 0.75, 1.0)
  for step in ["See the pilot's plan", "Map", "Launch"] {
    tab.click(step)
    expect_in_sight(tab, parts, screen)
    expect tab.bounding_box(css(".map")).width == map.width
  }

  tab.click("Skip to the landing")
  expect_in_sight(tab, [".map", ".prompt", "#advance"], screen)
}

test "on a phone, the longer words for a still sky leave the button in sight" {
  set_time_limit(2m)
  screen = each(screens)
  tab = blank_tab()
  tab.set_reduced_motion(true)
  tab.resize(screen.0, screen.1)
  tab.visit("/?level=ace&sky=5")
  expect_in_sight(tab, [".map", ".prompt", ".strip", "#advance"], screen)
}

test "on a phone, the notice to see the plan first doesn't cover the button that shows it" {
  tab = open_game()
  tab.resize(375, 600)
  tab.tap("Map")
  wait(1s)
  expect_in_sight(tab, [".toast", "#advance"], (375, 600))
}

test "on any phone, as many notices as can show leave the button clear" {
  set_time_limit(2m)
  screen = each(screens)
  tab = open_game("/?level=pilot&sky=77")
  tab.resize(screen.0, screen.1)
  for _ in 0..3 { plant(tab, Point { x: 50.0, y: 550.0 }) }
  wait(1s)
  expect tab.count(css(".toast")) == 3
  expect_in_sight(tab, [".toasts", "#advance"], screen)
}

test "on a sideways phone, the warning about leaving a round is in sight" {
  tab = open_game("/?level=ace&sky=5")
  play_flight(tab)
  tab.resize(667, 340)
  tab.click("New round")
  wait(1s)
  expect tab.bounding_box(css("dialog .warning")).y >= tab.bounding_box(css("dialog")).y
}

test "on any phone, every dialog opens at its start" {
  set_time_limit(2m)
  tab = open_game("/?level=ace&sky=5")
  play_flight(tab)
  openers = tab.count(css(".masthead nav button"))
  expect openers >= 3
  for (width, height) in screens {
    tab.resize(width, height)
    for number in 1..=openers {
      tab.click(css(".masthead nav button:nth-child({number})"))
      wait(1s)
      expect tab.bounding_box(css("dialog h2")).y >= tab.bounding_box(css("dialog")).y
      expect_in_sight(tab, ["dialog"], (width, height))
      tab.press("escape")
    }
  }
}

test "the clouds start still for someone who has asked for less motion" {
  tab = open_game()
  tab.set_reduced_motion(true)
  tab.reload()
  expect tab.is_checked("Hold the clouds still") and watch_layer(tab, "puffs") == Point.zero()
}

test "the winds that are read aloud are the ones that the clouds show" {
  tab = open_game()
  for i, line in tab.texts(css("#winds li")) {
    meters = numbers_in(line)
    east = if line.contains("east") { meters[0] } else { -meters[0] }
    south = if line.contains("south") { meters[1] } else { -meters[1] }
    expect line.starts_with(Layer.all[i].title)
    expect is_near(watch_layer(tab, Layer.all[i].name), Point { x: east, y: south } / 10.0)
  }
}
