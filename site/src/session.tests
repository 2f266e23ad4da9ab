import test_tabs { becomes_true, css, wait }
import ./opening { open_game }
import ./player { is_near, place_of, read_plan, reckon, walk_flag }

with test_tabs

test "the balloon lands where the clouds and the strip say that it will" {
  tab = open_game()
  landing = reckon(tab)
  walk_flag(tab, landing)
  tab.click("Launch")
  expect tab.texts(css(".total")) == ["Total 0"]
  expect becomes_true(20s, () => tab.is_visible("Next flight"))
  expect is_near(place_of(tab, ".balloon"), landing)
  expect tab.texts(css(".points, .total")) == ["Total 100", "100 points"]
}

test "the flight unfolds a leg at a time, and the balloon keeps pace with its clouds" {
  tab = open_game()
  walk_flag(tab, reckon(tab))
  tab.press("enter")
  for i, (name, _) in read_plan(tab) {
    expect becomes_true(10s, () => tab.is_visible("Riding the {name}"))
    expect tab.count(css(".route .sign")) == i and tab.count(css(".{name}.faint")) == 0
    cloud = ".{name} .cloud:nth-child(8)"
    (was_at, cloud_was_at) = (place_of(tab, ".balloon"), place_of(tab, cloud))
    wait(1.25s)
    moved = place_of(tab, ".balloon") - was_at
    expect moved.length() > 1.0 and is_near(moved, place_of(tab, cloud) - cloud_was_at)
  }
}

test "there's no launch without a flag, and no moving the flag after the launch" {
  tab = open_game()
  tab.click("See the pilot's plan")
  tab.press("enter")
  expect tab.is_disabled("Plant your flag on the map")
  tab.press("right")
  flag = place_of(tab, ".flag")
  tab.click("Launch")
  tab.press_in("Map", "right")
  tab.press("enter")
  expect place_of(tab, ".flag") == flag and tab.is_visible("Skip to the landing")
}

test "neither a double click nor a held Enter skips a stage" {
  tab = open_game()
  tab.click("See the pilot's plan")
  tab.press("right")
  tab.key_down("enter")
  tab.key_repeat("enter")
  tab.key_up("enter")
  tab.double_click("Skip to the landing")
  expect tab.is_visible("Flight 1 of 6")
  tab.click("Next flight")
  expect tab.is_visible("Flight 2 of 6") and tab.count(css(".flag, .route .track, .leg")) == 0
}

test "the second flight starts from its launch field, however long the first one took" {
  tab = open_game()
  for _ in 0..2 {
    walk_flag(tab, reckon(tab))
    tab.click("Launch")
    wait(500ms)
    expect place_of(tab, ".balloon") == place_of(tab, ".launch")
    expect becomes_true(20s, () => tab.is_visible("Next flight"))
    tab.click("Next flight")
  }
}
