// Helpers that read the page as a player would, with no help from the game's own sums.
import json
import test_tabs { BrowserTab, css, open_blank_tab, open_tab, wait }
import ./challenge { Challenge }
import ./drawing { Point }
import ./ground { Vector }
import ./progress { Progress }
import ./samples { Career }

// Frames are slow to simulate, and these tests need few.
pub fn open_game(address: Str = "/?level=student&sky=1", browser: Str = "tab") -> BrowserTab {
  tab = open_tab(address, browser: browser)
  tab.set_frame_rate(4)
  wait(1s)
  tab
}

pub fn numbers_in(text: Str) -> List<F64> {
  text
    .replace("(", " ")
    .replace(")", " ")
    .replace(",", "")
    .split(' ')
    .list()
    .filter_map(word => word.to_float())
}

// Where on the map something is drawn, in the map's units of ten meters.
pub fn place_of(tab: BrowserTab, selector: Str) -> Point {
  numbers = numbers_in(tab.attribute(css(selector), "transform") else panic("it has no transform"))
  Point { x: numbers[0], y: numbers[1] }
}

// How far one of a layer's clouds moves in a second, allowing for one that wraps round the sky.
pub fn watch_layer(tab: BrowserTab, name: Str) -> Point {
  cloud = ".clouds.{name} .cloud:first-child"
  before = place_of(tab, cloud)
  wait(1s)
  moved = place_of(tab, cloud) - before
  Point { x: (moved.x + 100.0).floor_mod(940.0), y: (moved.y + 100.0).floor_mod(740.0) } - 100.0
}

pub fn is_near(a: Point, b: Point, within: F64 = 0.1) -> Bool { (a - b).length() <= within }

// The layer and the minutes of each leg on the strip.
pub fn read_plan(tab: BrowserTab) -> List<(Text, F64)> {
  tab.texts(css(".leg")).map(text => (text.cut_last(' ').1 else "", numbers_in(text)[0]))
}

pub fn plant(tab: BrowserTab, at: Point) {
  tab.point_at("Map", at.x, at.y)
  tab.pointer_down()
  tab.pointer_up()
}

// Where the balloon has to land, going only by the clouds and the strip. `weights` has the weight
// to give any layers that shouldn't count in full. This shows the plan.
pub fn reckon(tab: BrowserTab, weights: [(Str, F64)] = []) -> Point {
  names = tab.texts(css(".lane")).map(lane => lane.cut(' ').0.lower_ascii())
  winds = Map.of(names, name => (name, watch_layer(tab, name)))
  tab.click("See the pilot's plan")
  var place = place_of(tab, ".launch")
  for (name, minutes) in read_plan(tab) {
    weight = weights.first_where(entry => entry.0 == name)?.1 else 1.0
    place += (winds.get(name) else panic("no such lane")) * minutes * weight
  }

  place
}

// Walks the flag to within 71 m of a place, by the arrow keys.
pub fn walk_flag(tab: BrowserTab, to: Point) {
  steps = (to - place_of(tab, ".launch")) / 10.0
  press_steps(tab, steps.x.round().to_int_clamped(), "left", "right")
  press_steps(tab, steps.y.round().to_int_clamped(), "up", "down")
}

fn press_steps(tab: BrowserTab, steps: Int, backward: Str, forward: Str) {
  key = if steps < 0 { backward } else { forward }
  for _ in 0..steps.abs() / 5 { tab.press("shift+{key}") }
  for _ in 0..steps.abs() % 5 { tab.press(key) }
}

pub fn number_at(tab: BrowserTab, selector: Str) -> F64 {
  numbers_in(tab.texts(css(selector))[0])[0]
}

// The percent on each gauge, by the name of its layer.
pub fn read_gauges(tab: BrowserTab) -> Map<Text, F64> {
  names = tab.texts(css(".gauges .name"))
  figures = tab.texts(css(".gauges .figure strong"))
  var gauges = Map<Text, F64>()
  for i, name in names {
    gauges[name.lower_ascii()] = numbers_in(figures[i].replace("%", ""))[0]
  }

  gauges
}

// The texts of one part of the habits in the debrief or in the dialog, from the lowest layer up.
pub fn shown(tab: BrowserTab, place: Str, part: Str) -> List<Text> {
  tab.texts(css("{place} .habits {part}")).reversed()
}

// Plays a flight with these weights, and goes on to what comes after it.
pub fn play_flight(tab: BrowserTab, weights: [(Str, F64)] = []) {
  walk_flag(tab, reckon(tab, weights))
  finish_flight(tab)
}

// The same, with the flag as near to this place as the arrow keys can put it.
pub fn fly_with_flag(tab: BrowserTab, at: Point) {
  tab.click("See the pilot's plan")
  walk_flag(tab, at)
  finish_flight(tab)
}

// Plants the flag here, and stays to look at the landing.
pub fn land_with_flag(tab: BrowserTab, at: Point) {
  tab.click("See the pilot's plan")
  plant(tab, at)
  tab.click("Launch")
  tab.click("Skip to the landing")
}

fn finish_flight(tab: BrowserTab) {
  tab.click("Launch")
  tab.click("Skip to the landing")
  tab.click(css("#advance"))
}

// Opens the debrief of a round whose flags were planted this far from each landing.
pub fn open_debrief(challenge: Challenge, errors: [Vector]) -> BrowserTab {
  flights = challenge.round().flights
  open_save(challenge, List.filled_by(flights.size, i => flights[i].landing().plus(errors[i])))
}

// Opens a round in which these flags have been launched.
pub fn open_save(challenge: Challenge, flags: [Vector]) -> BrowserTab {
  var progress = Progress()
  progress.note(challenge, flags)
  tab = open_blank_tab()
  tab.store(:local, "balloon.round", json.encode(progress))
  tab.visit("/")
  tab
}

pub fn save_career(tab: BrowserTab, career: Career) {
  tab.store(:local, "balloon.round", json.encode(career.progress))
  tab.store(:local, "balloon.logbook", json.encode(career.logbook))
  tab.store(:local, "balloon.removed", json.encode(career.removed))
}

// Opens the latest round of a browser that has saved all this.
pub fn open_career(career: Career) -> BrowserTab {
  tab = open_blank_tab()
  save_career(tab, career)
  tab.visit("/")
  tab
}

// The room that a browser leaves for the page, on phones held upright and sideways, and a tablet.
pub const screens = [
  (320, 568), (360, 640), (360, 740), (375, 553), (375, 600), (375, 700), (390, 664), (390, 844),
  (412, 720), (430, 739), (568, 320), (667, 340), (844, 390), (932, 430), (768, 954),
]

// The parts are whole on the screen at once, and none lies over another.
pub fn expect_in_sight(tab: BrowserTab, parts: [Str], screen: (Int, Int)) {
  expect not tab.overflows_horizontally(css("html"))
  boxes = parts.map(part => tab.bounding_box(css(part)))
  for i, box in boxes {
    expect box.x >= 0.0 and box.x + box.width <= F64(screen.0)
    expect box.y >= 0.0 and box.y + box.height <= F64(screen.1)
    expect boxes[..i].all(other => not other.overlaps(box))
  }
}
