import test_tabs { BrowserTab, css }
import ./opening { open_game }
import ./player { is_near, place_of, plant }

with test_tabs

fn open_plan() -> BrowserTab {
  tab = open_game()
  tab.click("See the pilot's plan")
  tab
}

fn flag_is_at(tab: BrowserTab, x: F64, y: F64) -> Bool {
  is_near(place_of(tab, ".flag"), Point { x, y }, within: 1.5)
}

test "a flag can't be planted before the plan is seen, and the page says so" {
  tab = open_game()
  plant(tab, Point { x: 200.0, y: 100.0 })
  expect tab.count(css(".flag")) == 0
  expect tab.is_visible("See the pilot's plan first, and then plant your flag.")
}

test "the flag follows a drag as far as the map's edge, and stays where it's let go" {
  tab = open_plan()
  tab.point_at("Map", 200.0, 100.0)
  tab.pointer_down()
  expect flag_is_at(tab, 200.0, 100.0)
  tab.point_at("Map", 830.0, 450.0)
  tab.pointer_up()
  tab.point_at("Map", 50.0, 50.0)
  expect flag_is_at(tab, 800.0, 450.0)
}

test "a second finger doesn't move the flag, and an interrupted touch doesn't jam it" {
  tab = open_plan()
  tab.finger_down("Map", 200.0, 100.0)
  tab.finger_down("Map", 600.0, 400.0, finger: 2)
  expect flag_is_at(tab, 200.0, 100.0)
  tab.cancel_touch()
  tab.finger_down("Map", 300.0, 500.0)
  expect flag_is_at(tab, 300.0, 500.0)
}

test "a right click plants nothing" {
  tab = open_plan()
  tab.right_click("Map")
  expect tab.count(css(".flag")) == 0
}

test "the arrow keys walk the flag out from the launch field" {
  tab = open_plan()
  for key in ["right", "right", "left", "shift+up", "down"] { tab.press(key) }
  expect is_near(place_of(tab, ".flag") - place_of(tab, ".launch"), Point { x: 10.0, y: -40.0 })
  expect tab.has_text(css(".prompt"), "Your flag is 100 m east and 400 m north of the launch.")
}

test "an arrow key with Ctrl, Alt or Meta held plants nothing" {
  tab = open_plan()
  for held in ["ctrl", "alt", "meta"] { tab.press("{held}+up") }
  expect tab.count(css(".flag")) == 0
  tab.press("up")
  expect is_near(place_of(tab, ".flag") - place_of(tab, ".launch"), Point { x: 0.0, y: -10.0 })
}
