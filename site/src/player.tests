// Helpers that read and play the page as a player would, with no help from the game's own sums.
import test_tabs { BrowserTab, css, role, wait }
import ./drawing { Point }

pub fn numbers_in(text: Str) -> List<F64> {
  text
    .replace("(", " ")
    .replace(")", " ")
    .replace(",", "")
    .split(' ')
    .list()
    .filter_map(word => word.to_float())
}

// Where on the map something is drawn, in the map's units of ten meters.
pub fn place_of(tab: BrowserTab, selector: Str) -> Point {
  numbers = numbers_in(tab.attribute(css(selector), "transform") else panic("it has no transform"))
  Point { x: numbers[0], y: numbers[1] }
}

// How far one of a layer's clouds moves in a second, allowing for one that wraps round the sky.
pub fn watch_layer(tab: BrowserTab, name: Str) -> Point {
  cloud = ".clouds.{name} .cloud:first-child"
  before = place_of(tab, cloud)
  wait(1s)
  moved = place_of(tab, cloud) - before
  Point { x: (moved.x + 100.0).floor_mod(940.0), y: (moved.y + 100.0).floor_mod(740.0) } - 100.0
}

pub fn is_near(a: Point, b: Point, within: F64 = 0.1) -> Bool { (a - b).length() <= within }

// The layer and the minutes of each leg on the strip.
pub fn read_plan(tab: BrowserTab) -> List<(Text, F64)> {
  tab.texts(css(".leg")).map(text => (text.cut_last(' ').1 else "", numbers_in(text)[0]))
}

pub fn plant(tab: BrowserTab, at: Point) {
  tab.point_at("Map", at.x, at.y)
  tab.pointer_down()
  tab.pointer_up()
}

// Where the balloon has to land, going only by the clouds and the strip. `weights` has the weight
// to give any layers that shouldn't count in full. This shows the plan.
pub fn reckon(tab: BrowserTab, weights: [(Str, F64)] = []) -> Point {
  names = tab.texts(css(".lane")).map(lane => lane.cut(' ').0.lower_ascii())
  winds = Map.of(names, name => (name, watch_layer(tab, name)))
  tab.click("See the pilot's plan")
  var place = place_of(tab, ".launch")
  for (name, minutes) in read_plan(tab) {
    weight = weights.first_where(entry => entry.0 == name)?.1 else 1.0
    place += (winds.get(name) else panic("no such lane")) * minutes * weight
  }

  place
}

// Walks the flag to within 71 m of a place, by the arrow keys.
pub fn walk_flag(tab: BrowserTab, to: Point) {
  steps = (to - place_of(tab, ".launch")) / 10.0
  press_steps(tab, steps.x.round().to_int_clamped(), "left", "right")
  press_steps(tab, steps.y.round().to_int_clamped(), "up", "down")
}

fn press_steps(tab: BrowserTab, steps: Int, backward: Str, forward: Str) {
  key = if steps < 0 { backward } else { forward }
  for _ in 0..steps.abs() / 5 { tab.press("shift+{key}") }
  for _ in 0..steps.abs() % 5 { tab.press(key) }
}

pub fn number_at(tab: BrowserTab, selector: Str) -> F64 {
  numbers_in(tab.texts(css(selector))[0])[0]
}

// The percent on each gauge, by the name of its layer.
pub fn read_gauges(tab: BrowserTab) -> Map<Text, F64> {
  names = tab.texts(css(".gauges .name"))
  figures = tab.texts(css(".gauges .figure strong"))
  var gauges = Map<Text, F64>()
  for i, name in names {
    gauges[name.lower_ascii()] = numbers_in(figures[i].replace("%", ""))[0]
  }

  gauges
}

pub const no_habits_yet = "There are none yet. Finish a round at this level to see them."

// The texts of one part of the habits in the debrief or in the dialog, from the lowest layer up.
pub fn read_habits(tab: BrowserTab, place: Str, part: Str) -> List<Text> {
  tab.texts(css("{place} .habits {part}")).reversed()
}

// Plays a flight with these weights, and goes on to what comes after it.
pub fn play_flight(tab: BrowserTab, weights: [(Str, F64)] = []) {
  walk_flag(tab, reckon(tab, weights))
  finish_flight(tab)
}

// The same, with the flag as near to this place as the arrow keys can put it.
pub fn fly_with_flag(tab: BrowserTab, at: Point) {
  tab.click("See the pilot's plan")
  walk_flag(tab, at)
  finish_flight(tab)
}

// Plants the flag here, and stays to look at the landing.
pub fn land_with_flag(tab: BrowserTab, at: Point) {
  tab.click("See the pilot's plan")
  plant(tab, at)
  tab.click("Launch")
  tab.click("Skip to the landing")
}

fn finish_flight(tab: BrowserTab) {
  tab.click("Launch")
  tab.click("Skip to the landing")
  tab.click(css("#advance"))
}

// `name` is such as "Pilot, sky 40", or in full, "Pilot, sky 40, 145 points".
pub fn remove_button(name: Str) -> Text {
  css("button:is([aria-label='Remove {name}'], [aria-label^='Remove {name},'])")
}

// The logbook has to be open.
pub fn remove_round(tab: BrowserTab, name: Str) {
  tab.click(remove_button(name))
  tab.click(role(:button, "Remove"))
}
