import test_tabs { css, wait }
import ./leaving { logbook_warning }
import ./opening { open_game }
import ./player { is_near, place_of, read_plan, reckon, walk_flag }
import ./screens { screens }

with test_tabs

test "a pilot has four heights and five legs, and still lands where the sums say" {
  tab = open_game()
  tab.click("New round")
  expect not tab.is_visible(logbook_warning)
  tab.click("Pilot")
  expect tab.address() == "/" and tab.count(css(".clouds")) == 4
  landing = reckon(tab)
  expect read_plan(tab).size == 5
  walk_flag(tab, landing)
  tab.click("Launch")
  tab.click("Skip to the landing")
  expect is_near(place_of(tab, ".balloon"), landing)
}

test "a new round can be started by the keys alone" {
  tab = open_game()
  tab.press_in("New round", "enter")
  for key in ["tab", "tab", "enter"] { tab.press(key) }
  expect tab.has_text(css(".eyebrow"), "Pilot") and tab.is_focused(css("#advance"))
}

test "a new round that's started in the middle of a flight leaves nothing of it behind" {
  tab = open_game()
  walk_flag(tab, reckon(tab))
  tab.click("Launch")
  wait(2s)
  tab.click("New round")
  tab.click("Student")
  wait(20s)
  expect tab.is_visible("Watch the clouds") and tab.count(css(".flag, .route .track")) == 0
  expect place_of(tab, ".balloon") == place_of(tab, ".launch")
}

test "any level's drill of any of its layers can be picked, and is there after a reload" {
  set_time_limit(2m)
  level = each(Level.all)
  tab = open_game()
  for layer in level.layers() {
    name = "{level.title} drill of the {layer.name}"
    tab.click("New round")
    expect tab.count(css(".drills button")) == 3 + 4 + 4
    tab.click(name)
    expect tab.count(css("dialog")) == 0
    tab.reload()
    expect tab.texts(css(".eyebrow")) == ["Flight 1 of 6 · {name}"]
  }
}

test "on any phone, the drills fit their dialog and are large enough to tap" {
  set_time_limit(2m)
  tab = open_game()
  tab.click("New round")
  wait(1s)
  for (width, height) in screens {
    tab.resize(width, height)
    expect not tab.overflows_horizontally(css("html, dialog, .drills, .drills button"))
    button = tab.bounding_box("Ace drill of the scales")
    expect button.width >= 44.0 and button.height >= 44.0
  }
}
