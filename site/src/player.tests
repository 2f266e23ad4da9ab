// Helpers that read the page as a player would, with no help from the game's own sums.
import test_tabs { BrowserTab, css, open_tab, wait }
import ./drawing { Point }

// Frames are slow to simulate, and these tests need few.
pub fn open_game(address: Str = "/") -> BrowserTab {
  tab = open_tab(address)
  tab.set_frame_rate(4)
  wait(1s)
  tab
}

pub fn numbers_in(text: Str) -> List<F64> {
  text
    .replace("(", " ")
    .replace(")", " ")
    .replace(",", "")
    .split(' ')
    .list()
    .filter_map(word => word.to_float())
}

// Where on the map something is drawn, in the map's units of ten meters.
pub fn place_of(tab: BrowserTab, selector: Str) -> Point {
  numbers = numbers_in(tab.attribute(css(selector), "transform") else panic("it has no transform"))
  Point { x: numbers[0], y: numbers[1] }
}

// How far one of a layer's clouds moves in a second, allowing for one that wraps round the sky.
pub fn watch_layer(tab: BrowserTab, name: Str) -> Point {
  cloud = ".clouds.{name} .cloud:first-child"
  before = place_of(tab, cloud)
  wait(1s)
  moved = place_of(tab, cloud) - before
  Point { x: (moved.x + 100.0).floor_mod(940.0), y: (moved.y + 100.0).floor_mod(740.0) } - 100.0
}

pub fn is_near(a: Point, b: Point, within: F64 = 0.1) -> Bool { (a - b).length() <= within }

// The layer and the minutes of each leg on the strip.
pub fn read_plan(tab: BrowserTab) -> List<(Text, F64)> {
  tab.texts(css(".leg")).map(text => (text.cut_last(' ').1 else "", numbers_in(text)[0]))
}

pub fn plant(tab: BrowserTab, at: Point) {
  tab.point_at("Map", at.x, at.y)
  tab.pointer_down()
  tab.pointer_up()
}
