import json
import test_tabs { css, role, wait }
import ./careers { Career, shaky_career }
import ./challenge { Challenge }
import ./drawing { Point }
import ./opening { open_game, open_saved }
import ./player { fly_with_flag, play_flight }
import ./samples { shaky_flags }

with test_tabs

pub const logbook_warning =
  "This leaves the round that you're playing. You can go on with it from the logbook."

const link_warning =
  "This leaves the round that you're playing. Only the round's link leads back to it."

test "a round that's begun is left only after a warning, which can be canceled" {
  tab = open_game()
  play_flight(tab)
  tab.click("New round")
  expect tab.is_visible(logbook_warning)
  tab.click("Cancel")
  expect tab.is_visible("Flight 2 of 6")
}

test "a round that's flown again is promised only its link, and a new one the logbook" {
  link = "/?level=pilot&sky=21"
  (is_logged, is_removed) = each((true, false), (true, true), (false, false))
  var career = Career {}
  if is_logged { career.logbook = shaky_career(21).logbook }
  if is_removed { career.removed.add(Challenge { level: :pilot, seed: 21 }) }
  tab = open_saved(career.saves())
  tab.visit(link)
  for _ in 0..2 { fly_with_flag(tab, Point { x: 400.0, y: 300.0 }) }
  tab.click("New round")
  expect tab.texts(css(".warning")) == [if is_logged { link_warning } else { logbook_warning }]
  for step in ["Student", "Logbook"] { tab.click(step) }
  expect tab.is_visible("Pilot, sky 21: 2 of 6 flown") == not is_logged
  tab.visit(link)
  expect tab.is_visible("Flight 3 of 6")
}

// She has launched one flag or five, and then takes this many steps into the next flight.
test "however she leaves a round, she's promised the logbook just when it then has a button" {
  set_time_limit(5m)
  (playing, other) = (Challenge { level: :pilot, seed: 21 }, Challenge { level: :pilot, seed: 22 })
  var career = Career {}
  career.finish(other, shaky_flags(other, puffs: 0.5))
  without_its_flags = json.encode(career.progress)
  fate = each("new", "logged", "removed", "flags lost meanwhile")
  if fate == "logged" { career.log(playing, shaky_flags(playing)) }
  if fate == "removed" { career.removed.add(playing) }
  career.progress.note(playing, shaky_flags(playing, puffs: 0.5)[..each(1, 5)])
  tab = open_saved(career.saves())
  tab.click("See the pilot's plan")
  tab.press("up")
  for step in ["Launch", "Skip to the landing"][..each(0..=2)] { tab.click(step) }
  if fate == "flags lost meanwhile" { tab.store(:local, "balloon.round", without_its_flags) }

  (opener, exit) = each(("New round", role(:button, "Student")), ("Logbook", css("button.drill")))
  tab.click(opener)
  [said] = tab.texts(css("dialog p")).filter(text => text.contains("leaves the round"))
    else panic("she isn't warned once")
  tab.click(exit)
  tab.click("Logbook")
  has_button = tab.texts(css(".unfinished button")).any(text => text.starts_with("Pilot, sky 21:"))
  expect said.contains("from the logbook") == has_button
  expect said.contains("Only the round's link leads back to it.") == not has_button
}

test "on a sideways phone, the warning about leaving a round is in sight" {
  tab = open_game("/?level=ace&sky=5")
  play_flight(tab)
  tab.resize(667, 340)
  tab.click("New round")
  wait(1s)
  expect tab.bounding_box(css("dialog .warning")).y >= tab.bounding_box(css("dialog")).y
}
