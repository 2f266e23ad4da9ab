import json
import random
import test_tabs { css, role, wait }
import ./careers { Career, shaky_career }
import ./challenge { Challenge }
import ./drawing { Point }
import ./opening { open_game, open_saved }
import ./player {
  fly_with_flag, is_near, number_at, place_of, play_flight, read_plan, reckon, walk_flag,
}
import ./samples { shaky_flags }
import ./screens { screens }

with test_tabs

const warning = "This leaves the round that you're playing. You can go on with it from the logbook."

test "a pilot has four heights and five legs, and still lands where the sums say" {
  tab = open_game()
  tab.click("New round")
  expect not tab.is_visible(warning)
  tab.click("Pilot")
  expect tab.address() == "/" and tab.count(css(".clouds")) == 4
  landing = reckon(tab)
  expect read_plan(tab).size == 5
  walk_flag(tab, landing)
  tab.click("Launch")
  tab.click("Skip to the landing")
  expect is_near(place_of(tab, ".balloon"), landing)
}

test "an ace's clouds are gone while she plants her flag, and come back for the flight" {
  tab = open_game("/?level=ace&sky=5")
  expect tab.count(css(".clouds")) == 4 and tab.count(css("#winds li")) == 4
  tab.click("See the pilot's plan")
  expect tab.count(css(".clouds, #winds li")) == 0 and read_plan(tab).size == 6
  tab.press("up")
  tab.click("Launch")
  expect tab.count(css(".clouds")) == 4
}

test "a round that's begun is left only after a warning, which can be canceled" {
  tab = open_game()
  play_flight(tab)
  tab.click("New round")
  expect tab.is_visible(warning)
  tab.click("Cancel")
  expect tab.is_visible("Flight 2 of 6")
}

test "a new round can be started by the keys alone" {
  tab = open_game()
  tab.press_in("New round", "enter")
  for key in ["tab", "tab", "enter"] { tab.press(key) }
  expect tab.has_text(css(".eyebrow"), "Pilot") and tab.is_focused(css("#advance"))
}

test "a new round that's started in the middle of a flight leaves nothing of it behind" {
  tab = open_game()
  walk_flag(tab, reckon(tab))
  tab.click("Launch")
  wait(2s)
  tab.click("New round")
  tab.click("Student")
  wait(20s)
  expect tab.is_visible("Watch the clouds") and tab.count(css(".flag, .route .track")) == 0
  expect place_of(tab, ".balloon") == place_of(tab, ".launch")
}

test "a link that's been garbled starts an ordinary round" {
  tab = open_game("/?level=ace&sky=99999999999999999999")
  expect tab.has_text(css(".eyebrow"), "Student")
}

test "nothing that an ace can do brings back the winds before she launches" {
  tab = open_game("/?level=ace&sky=5")
  winds = css(".clouds, .trail, #winds li, .map .route .track, .target, .imagined")
  tab.click("Rolls")
  expect tab.count(winds) == 8
  tab.click("See the pilot's plan")
  always(
    () => tab.count(winds) == 0,
    () => {
      for key in ["enter", "escape", "left", "shift+down"] { tab.press_in("Map", key) }
      for _ in 0..2 { tab.click("Hold the clouds still") }
      for dialog in ["How to play", "Logbook", "New round"] {
        tab.click(dialog)
        tab.press("escape")
      }

      // Another tab saves this same round, with nothing launched.
      tab.store(:local, "balloon.round", `{"challenge":{"level":"ace","seed":5},"flags":[]}`)
      tab.hide()
      tab.show()
      wait(5s)
    },
  )

  expect tab.is_visible("Launch")
}

test "a reload doesn't show an ace the clouds once she's seen the plan" {
  tab = open_game("/?level=ace&sky=5")
  tab.click("See the pilot's plan")
  plan = read_plan(tab)
  tab.reload()
  expect tab.count(css(".clouds, #winds li")) == 0 and read_plan(tab) == plan
}

test "however an ace uses two tabs, the clouds are gone just from a plan until its launch" {
  set_time_limit(2m)
  link = "/?level=ace&sky=5"
  tabs = [open_game(link), open_game(link)]
  var rng = random.new(each(1..=4)), plans_seen = 0.0, launched = 0.0
  for _ in 0..40 {
    tab = tabs[rng.below(2)]
    if tab.count(css("#advance")) == 0 { break }
    if rng.below(4) == 0 {
      tab.reload()
    } else if tab.is_visible("Plant your flag on the map") {
      tab.press_in("Map", "up")
    } else {
      if tab.is_visible("See the pilot's plan") { plans_seen = number_at(tab, ".eyebrow") }
      if tab.is_visible("Launch") { launched = number_at(tab, ".eyebrow") }
      tab.click(css("#advance"))
    }

    for either in tabs {
      if either.count(css("#advance")) == 0 { continue }
      is_from_memory = launched < number_at(either, ".eyebrow") <= plans_seen
      expect either.count(css(".clouds")) == if is_from_memory { 0 } else { 4 }
    }
  }

  expect launched >= 2.0
}

test "any level's drill of any of its layers can be picked, and is there after a reload" {
  set_time_limit(2m)
  level = each(Level.all)
  tab = open_game()
  for layer in level.layers() {
    name = "{level.title} drill of the {layer.name}"
    tab.click("New round")
    expect tab.count(css(".drills button")) == 3 + 4 + 4
    tab.click(name)
    expect tab.count(css("dialog")) == 0
    tab.reload()
    expect tab.texts(css(".eyebrow")) == ["Flight 1 of 6 · {name}"]
  }
}

test "on any phone, the drills fit their dialog and are large enough to tap" {
  set_time_limit(2m)
  tab = open_game()
  tab.click("New round")
  wait(1s)
  for (width, height) in screens {
    tab.resize(width, height)
    expect not tab.overflows_horizontally(css("html, dialog, .drills, .drills button"))
    button = tab.bounding_box("Ace drill of the scales")
    expect button.width >= 44.0 and button.height >= 44.0
  }
}

const link_warning =
  "This leaves the round that you're playing. Only the round's link leads back to it."

test "a round that's flown again is promised only its link, and a new one the logbook" {
  link = "/?level=pilot&sky=21"
  (is_logged, is_removed) = each((true, false), (true, true), (false, false))
  var career = Career {}
  if is_logged { career.logbook = shaky_career(21).logbook }
  if is_removed { career.removed.add(Challenge { level: :pilot, seed: 21 }) }
  tab = open_saved(career.saves())
  tab.visit(link)
  for _ in 0..2 { fly_with_flag(tab, Point { x: 400.0, y: 300.0 }) }
  tab.click("New round")
  expect tab.texts(css(".warning")) == [if is_logged { link_warning } else { warning }]
  for step in ["Student", "Logbook"] { tab.click(step) }
  expect tab.is_visible("Pilot, sky 21: 2 of 6 flown") == not is_logged
  tab.visit(link)
  expect tab.is_visible("Flight 3 of 6")
}

// She has launched one flag or five, and then takes this many steps into the next flight.
test "however she leaves a round, she's promised the logbook just when it then has a button" {
  set_time_limit(5m)
  (playing, other) = (Challenge { level: :pilot, seed: 21 }, Challenge { level: :pilot, seed: 22 })
  var career = Career {}
  career.finish(other, shaky_flags(other, puffs: 0.5))
  without_its_flags = json.encode(career.progress)
  fate = each("new", "logged", "removed", "flags lost meanwhile")
  if fate == "logged" { career.log(playing, shaky_flags(playing)) }
  if fate == "removed" { career.removed.add(playing) }
  career.progress.note(playing, shaky_flags(playing, puffs: 0.5)[..each(1, 5)])
  tab = open_saved(career.saves())
  tab.click("See the pilot's plan")
  tab.press("up")
  for step in ["Launch", "Skip to the landing"][..each(0..=2)] { tab.click(step) }
  if fate == "flags lost meanwhile" { tab.store(:local, "balloon.round", without_its_flags) }

  (opener, exit) = each(("New round", role(:button, "Student")), ("Logbook", css("button.drill")))
  tab.click(opener)
  [said] = tab.texts(css("dialog p")).filter(text => text.contains("leaves the round"))
    else panic("she isn't warned once")
  tab.click(exit)
  tab.click("Logbook")
  has_button = tab.texts(css(".unfinished button")).any(text => text.starts_with("Pilot, sky 21:"))
  expect said.contains("from the logbook") == has_button
  expect said.contains("Only the round's link leads back to it.") == not has_button
}
