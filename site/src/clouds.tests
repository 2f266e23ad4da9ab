import codec
import test_tabs { css }
import ./dealer { deal }
import ./opening { open_game }
import ./player { is_near, numbers_in, watch_layer }

with test_tabs

test "in one second, each layer's clouds move one minute of its wind" {
  tab = open_game()
  flight = deal(:student, 1).flights[0]
  expect tab.count(css(".clouds")) == 3
  for layer in Layer.all[..3] {
    expect is_near(watch_layer(tab, layer.name), point(flight.winds.at(layer)))
  }
}

test "each layer's clouds have the shape and the color of its glyph on the strip" {
  tab = open_game("/?level=pilot&sky=1")
  for layer in Layer.all {
    glyph = css(".lane[aria-label={layer.title}] path")
    cloud = css(".clouds.{layer.name} .cloud:first-child .vapor")
    expect tab.attribute(cloud, "d") == layer.outline and tab.attribute(glyph, "d") == layer.outline
    expect tab.attribute(glyph, "fill") == "{layer.color}"

    // The browser spells a style's color its own way.
    rgb = codec.from_hex("{layer.color}".replace("#", "")) else panic("it isn't in hex")
    expect tab.attribute(css(".clouds.{layer.name}"), "style")
      == "color: rgb({rgb[0]}, {rgb[1]}, {rgb[2]});"
  }
}

test "clouds that are held still trail a dot for each minute of their drift" {
  tab = open_game()
  wind = watch_layer(tab, "rolls")
  expect tab.count(css(".trail")) == 0
  tab.click("Hold the clouds still")
  expect watch_layer(tab, "rolls") == Point.zero()
  third_dot = css(".rolls .cloud:first-child circle:nth-of-type(3)")
  [x, y] = ["cx", "cy"].map(name => numbers_in(tab.attribute(third_dot, name) else "")[0])
    else panic("no dot")
  expect is_near(Point { x, y }, wind * -3.0)
}

test "the clouds start still for someone who has asked for less motion" {
  tab = open_game()
  tab.set_reduced_motion(true)
  tab.reload()
  expect tab.is_checked("Hold the clouds still") and watch_layer(tab, "puffs") == Point.zero()
}

test "the winds that are read aloud are the ones that the clouds show" {
  tab = open_game()
  for i, line in tab.texts(css("#winds li")) {
    meters = numbers_in(line)
    east = if line.contains("east") { meters[0] } else { -meters[0] }
    south = if line.contains("south") { meters[1] } else { -meters[1] }
    expect line.starts_with(Layer.all[i].title)
    expect is_near(watch_layer(tab, Layer.all[i].name), Point { x: east, y: south } / 10.0)
  }
}
