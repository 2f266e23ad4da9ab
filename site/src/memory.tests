// An Ace plants her flag from memory, so nothing may show her the clouds together with the plan.
import json
import random
import test_tabs { css, wait }
import ./challenge { Challenge }
import ./opening { open_game }
import ./player { number_at, read_plan }
import ./progress { Progress }

with test_tabs

test "an ace's clouds are gone while she plants her flag, and come back for the flight" {
  tab = open_game("/?level=ace&sky=5")
  expect tab.count(css(".clouds")) == 4 and tab.count(css("#winds li")) == 4
  tab.click("See the pilot's plan")
  expect tab.count(css(".clouds, #winds li")) == 0 and read_plan(tab).size == 6
  tab.press("up")
  tab.click("Launch")
  expect tab.count(css(".clouds")) == 4
}

test "nothing that an ace can do brings back the winds before she launches" {
  tab = open_game("/?level=ace&sky=5")
  winds = css(".clouds, .trail, #winds li, .map .route .track, .target, .imagined")
  tab.click("Rolls")
  expect tab.count(winds) == 8
  tab.click("See the pilot's plan")
  always(
    () => tab.count(winds) == 0,
    () => {
      for key in ["enter", "escape", "left", "shift+down"] { tab.press_in("Map", key) }
      for _ in 0..2 { tab.click("Hold the clouds still") }
      for dialog in ["How to play", "Logbook", "New round"] {
        tab.click(dialog)
        tab.press("escape")
      }

      // Another tab saves this same round, with nothing launched.
      tab.store(:local, "balloon.round", `{"challenge":{"level":"ace","seed":5},"flags":[]}`)
      tab.hide()
      tab.show()
      wait(5s)
    },
  )

  expect tab.is_visible("Launch")
}

test "a reload doesn't show an ace the clouds once she's seen the plan" {
  tab = open_game("/?level=ace&sky=5")
  tab.click("See the pilot's plan")
  plan = read_plan(tab)
  tab.reload()
  expect tab.count(css(".clouds, #winds li")) == 0 and read_plan(tab) == plan
}

test "however an ace uses two tabs, the clouds are gone just from a plan until its launch" {
  set_time_limit(2m)
  link = "/?level=ace&sky=5"
  tabs = [open_game(link), open_game(link)]
  var rng = random.new(each(1..=4)), plans_seen = 0.0, launched = 0.0
  for _ in 0..40 {
    tab = tabs[rng.below(2)]
    if tab.count(css("#advance")) == 0 { break }
    if rng.below(4) == 0 {
      tab.reload()
    } else if tab.is_visible("Plant your flag on the map") {
      tab.press_in("Map", "up")
    } else {
      if tab.is_visible("See the pilot's plan") { plans_seen = number_at(tab, ".eyebrow") }
      if tab.is_visible("Launch") { launched = number_at(tab, ".eyebrow") }
      tab.click(css("#advance"))
    }

    for either in tabs {
      if either.count(css("#advance")) == 0 { continue }
      is_from_memory = launched < number_at(either, ".eyebrow") <= plans_seen
      expect either.count(css(".clouds")) == if is_from_memory { 0 } else { 4 }
    }
  }

  expect launched >= 2.0
}

test "an ace's clouds vanish with a drill's plan, and a reload doesn't bring them back" {
  tab = open_game("/?level=ace&sky=77&drill=wisps")
  expect tab.count(css(".clouds")) == 4
  tab.click("See the pilot's plan")
  for _ in 0..2 {
    expect tab.count(css(".clouds, #winds li")) == 0 and read_plan(tab).size == 6
    tab.reload()
  }

  tab.visit("/?level=ace&sky=77")
  expect tab.count(css(".clouds")) == 4
}

test "an ace's tab that slept through a launch and the next plan doesn't wake to the clouds" {
  tab = open_game("/?level=ace&sky=5")
  is_planning = each(true, false)
  if is_planning {
    tab.click("See the pilot's plan")
    tab.press("up")
  }

  challenge = Challenge { level: :ace, seed: 5 }
  var progress = Progress()
  progress.note(challenge, [challenge.round().flights[0].landing()])
  progress.note_plan(challenge, 2)
  tab.store(:local, "balloon.round", json.encode(progress), is_heard: false)
  tab.click(css("#advance"))
  expect tab.is_visible("Flight 2 of 6") and tab.count(css(".clouds")) == 0
  expect tab.count(css(".toast")) == 1
}
